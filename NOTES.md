# Notes

## Rules that must always hold
1. Every ad belongs to exactly one vacancy.
2. The order of the pages never changes the groups.
3. An advertiser's own stock never joins two of its ads by itself. Apart from plain reposts, nobody's stock joins any two ads by itself. Stock is what the ads read in a run show it to be. If two joined ads both name another advertiser that has ads under two or more titles, its stock is checked, or the report warns.
4. An ad that's reposted within the allowed gap continues its vacancy, and isn't counted as a new one. That holds even if its closing date, reference or contact has changed, if it keeps its id (given a store that saw both), or if the original is delisted (given that its description was saved and the two match). A plain repost that's read, and fits in place, pay and dates, always matches its original, unless its own advertiser's ads show it to be nothing but stock. Where this clashes with rule 3, that one wins.
5. Openings in different places are never counted as one.
6. Every ad that has the words of `--title`, and would be in the report without it, is in the report with it.
7. Detail requests, replacements and reading ahead included, stay within the rate and the number that I allow.
8. I'm never shown counts from an incomplete reading as if they were complete. An ad that's on the board throughout the reading is in the report, or there's no report, unless a withdrawal is hidden by a posting between the same two requests.
9. Odd pay, or a closing date that's too early, never stops a run.
10. A damaged store is never replaced, and tokens are never saved.
11. So long as the services' ads don't change, a report with no `--max-details` is the same with a store as without, whatever earlier runs asked for and however they ended. The limit is an id that a service lists under two dates. If one run sees it under the earlier date, and a later run under the later, it's taken for a bump.
12. A run that exits with 3 keeps every answer that it got. One that's killed loses at most its last 100, and the next run just works.

## Other rules
These are the ones that neither SPEC.md nor README.md gives.

### Reading the lists
- Ads are fetched from one gap before the first week. A vacancy that has only such early ads is listed, but not counted.
- If an ad comes in two versions, the one that's kept depends on their contents, and not on which came first. Only that one can be named as odd.
- If a call still fails after its retries, a reply is malformed, or the partner repeats a cursor, no report is printed.
- A page past the end of the board's list is taken to have no ads, and its usual totals. A 404 there stops the run.
- For the limit of five page requests for each page of the board's list, a call's retries count as one request. Only growth during the first five requests for each page that it began with adds to that limit.
- If a page has the wrong number of ads for the board's total, the list is only whole once every ad that the totals show was ever listed has been seen, or a fresh reading has no such page. A list that's short is read again until that turns up no more ads.
- An id can't be asked for if the HTTP client won't put it in a path, as with "", "..", "a/../b" or "%2e", or if the service says that it's too long (414). It uses up one of `--max-details` and is saved, as a withdrawal is, and the client may log that it wasn't sent.

### Place, pay and dates
- Places fit if the state and region are the same, and the suburbs are too where both ads give one. The two services are taken to use the same names for states and regions.
- Ads with no suburb that match each other stay together, and join the suburb that has their most similar match. So an agency's copies of a chain's ads in Bondi and Manly both go under one of them.
- Pay fits if either ad gives none or 0, or the yearly ranges are within 10% of overlapping. A year is 52 weeks of five days, or of 38 hours, and its pay is rounded to a cent. Pay with no `max` is exact, so "from $60,000" doesn't fit "$70,000 to $80,000".
- Pay of 0 isn't odd. Pay that's negative, or above $100 billion, is.
- An ad with no closing date is up from the day it's posted onward.

### Words, titles and names
- Case and punctuation are ignored when wording is compared. So are "The", "Pty", "Ltd", "Limited" and "Inc" in an advertiser's name, and filler such as "urgent" or "full time" in a title.
- Wherever words are compared, ℠ is punctuation, as ™ and ® are. Special Latin letters are taken as plain ones, so "ø" is "o", "æ" is "ae" and "ß" is "ss". A mark that's invisible, or isn't on a letter, is ignored.
- Titles or teasers are alike if more than half of the shorter is in the longer.

### Closing dates, references and contacts
- Such a sentence has at most 40 words. A phone number has eight digits or more, and a name is a capitalized word. src/notices.stet lists the cues.
- A question counts as part of the sentence after it on its line, and a label such as "Closing date:" as part of the next line. An abbreviation such as "Ref.", "Dr." or "Nov." doesn't end such a sentence.
- An ad that has nothing else but stock is compared by those sentences, since they may be its duties, but never by one that has only cues, dates, numbers and words such as "applications" or "please". A sentence names the job if it has every word of its ad's title.
- If case or punctuation makes a sentence look like a closing date, a reference or a contact in only one of two ads, they're still a plain repost so long as both have its words.

### Stock and matching
- Stock is found run by run, including runs that cross a line break, so it can be a phrase. A run is removed from an ad if each of its words is in a stock run there. A paragraph is removed if at least half of its runs are stock runs themselves. Its sentences that have no stock run are kept, if the whole ad has 20 runs in such sentences.
- An ad lacks another's sentence if it lacks at least a quarter of its words.
- In looking for stock, ads whose titles have no word in common are compared first. Then all are, without the sentences that those showed to be at least half stock, so a repost may swap one of the advertiser's known templates for another. The guess in README.md comes last.
- A description is all stock if each of its words is in one of its advertiser's stock runs, wherever its lines break. A run may go through a closing date, a reference or a contact, or skip it. If that's so of either ad, the two don't match as a plain repost. A template with the job's title filled in isn't all stock, so its plain repost matches.
- A match needs five shared runs that aren't stock, as well as the similarity. Fewer will do for two ads from one advertiser, if they're more than half of each. A paragraph of under four words counts as one run. A copy needn't match if it runs together duties that are all bullets of under four words.
- If an agency runs one job under two openings, those two ads and the employer's own are three vacancies.
- A description names an advertiser if some whole words in a row spell its name, as names are compared. So "St Lukes" names "St Luke's Pty Ltd", and an advertiser called "Confidential" is named by "a confidential chat". Its delisted ads count toward its two titles.

### Stock samples
- The two ads that are read to show an ad's stock have titles with no word in common with its own. Failing that, they have the other titles that share the fewest words. An ad with the same title is never read just for this.
- A withdrawn sample is replaced by the same rule, so its replacement may have its title. That's done even if the ad that it was for has been withdrawn too, since others may quote its stock.
- A sample that's already known to be withdrawn counts among an ad's six, if it's the next best, though it isn't asked for again.
- A quoted advertiser's samples are one of its ads, and the two that would show that ad's stock.

### Spending `--max-details`
- It goes first to likely duplicates and their samples. With `--title`, pairs in which both ads have the words lead. Otherwise pairs that are alike in both title and teaser do, and then the latest. A bumped ad goes by its earlier date.
- What's left goes to replacements, then to the originals of an original, then to a quoted advertiser's samples, and last to reading ahead. None of those is in the number "to read in full".
- Replacements are chosen a round at a time, in the order in which their ads were chosen. One that costs nothing is used even when `--max-details` has run out.
- Retries count toward `--rate`, but not toward `--max-details`.
- Reading ahead compares ids as text, so "10" comes before "9". It includes likely duplicates that `--max-details` left out.

### The store
- Any change to an ad's words counts as a change, even of case. Pay is compared as a yearly range, so one odd pay is the same as another. An ad that changes and then changes back is asked for again, if a run listed it in between.
- An ad that has changed, and that `--max-details` leaves out, is unread. Its old description isn't used.
- If a service fails, and the answers so far can't be saved, the exit code is 5.
- A delisted ad costs nothing of `--max-details`, even if it has no description. It isn't in the number "listed" on standard error, but it's still named there if it's odd. It never closes before the day it's posted.
- A service may go by a closing date that's too early, and stop listing that ad though the day it was posted is still searched. To keep rule 11, such an ad isn't taken for delisted in a period that begins after its stated date, unless a run has seen it listed in one. If it really was taken down, its repost is then counted as new.
- For a bump, advertisers, titles and places are compared as they are for grouping, so "URGENT: nurse" is the same title as "Nurse". Gaining or losing a suburb is a change of place.
- A bumped ad keeps its earlier date if its teaser, pay or closing date changes, then or later. It loses that date if its advertiser, title or place changes, or its posting date moves back.

### `--title`
- Punctuation divides words, so `rn` doesn't find "R.N.", and `nurse` finds "Nurse's Aide".
- A likely pair is read if its later ad has the words, or has turned out to share a vacancy with one that does. If they were posted on one day, either will do.
- A vacancy that began under another title is still new if an ad with the words was posted in that same week.
