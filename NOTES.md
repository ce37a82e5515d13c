# Notes

## Open questions
- **What do the two services' APIs look like?** SPEC.md doesn't say, so README.md defines one for each. If the real ones differ, change src/board.stet and src/partner.stet. The services are taken to use the same names for states and regions.
- **How is a stock paragraph told from a repost?** Both are wording that an advertiser uses twice. SPEC.md says that stock *never* joins ads, so a doubtful case is counted as two vacancies. That happens to a repost in which more than a sentence was replaced.
- **Can stock always be found?** Only if the ads that were read show the advertiser using it for different jobs. Two ads that are identical and give no such sign are taken for a repost.
- **Are the defaults right?** The 30-day gap, the 40% similarity and the rules below are guesses, to be checked against real ads.
- **Is a vacancy open in the gap between two of its ads?** Here it isn't counted in a week when none of its ads is up, since that would make a week's count depend on later reposts.

## Rules that must always hold
1. Every ad belongs to exactly one vacancy.
2. The order of the pages never changes the groups.
3. Paragraphs that the ads read in a run show to be stock never join two ads by themselves, whoever placed those two.
4. An ad that's reposted within the allowed gap continues its vacancy, and isn't counted as a new one, even if its closing date, reference or contact has changed.
5. Openings in different places are never counted as one.
6. Detail requests stay within the rate and the number that I allow.
7. I'm never shown counts from an incomplete reading as if they were complete.

## Other rules
- Ads are fetched from one gap before the first week. A vacancy that has only such early ads is listed, but not counted.
- An ad with no closing date is up from the day it's posted onward.
- If an ad comes in two versions, the one that's kept depends on their contents, and not on which came first.
- Case and punctuation are ignored. So are "The", "Pty", "Ltd", "Limited" and "Inc" in an advertiser's name, and filler such as "urgent" or "full time" in a title.
- A sentence of up to 40 words is ignored if it has an email address, a phone number of eight digits or more, or a cue such as "closes", "reference" or "call" with a number or a capitalized word among the next five. src/notices.stet lists the cues. An ad that has nothing else but stock is compared by those sentences.
- Places fit if the state and region are the same, and the suburbs are too where both ads give one. An ad with no suburb that matches ads in several joins the most similar.
- Pay fits if either ad gives none or 0, or the yearly ranges are within 10% of overlapping. A year is 52 weeks of five days, or of 38 hours.
- Titles or teasers are alike if more than half of the shorter is in the longer.
- A run of words is stock if any one advertiser uses it for two different jobs, and is then removed from everyone's ads. A paragraph that's at least half stock is removed whole.
- Two ads from one advertiser are for different jobs if each has ten words or more in sentences of which at least a quarter is new, and they have forty between them. Ads whose titles have no word in common are compared first, and then all ads, without the stock that those showed. If no stock has been found in either ad, it's enough that their titles differ and each has five such words, or that their titles have no word in common and one has twenty.
- A match needs five shared runs that aren't stock, as well as the similarity. Fewer will do for two ads from one advertiser whose runs are all the same. A paragraph of under four words counts as one run.
- The two ads that are read to show an ad's stock have titles with no word in common with its own. Failing that, they have the other titles that share the fewest words. An ad with the same title is never read just for this.
- `--max-details` goes first to pairs that are alike in both title and teaser, and then to the latest. A pair is read with its stock samples or not at all. Retries count toward `--rate`, but not toward `--max-details`.
- A call is tried up to five times. If it still fails, a reply is malformed, the board's pages have fewer ads than its total, or the partner repeats a cursor, no report is printed.
