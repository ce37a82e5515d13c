# Counting real vacancies

One vacancy can produce a dozen job ads, because employers repost it and agencies copy it. This command is for analysts who need to count the openings and not the ads. It reads the ads on your job board and a partner's, and groups those that are for one opening by comparing their wording. Then it prints how many vacancies were new and continuing in each week, with the ads under each one.

## Trying it
You need Stet and Python 3. The command calls two services, so demo/stand_in.py stands in for both, with five made-up ads. Run this from the project's top folder:

```sh
stet build
python3 demo/stand_in.py tmp/main --from 2026-11-02 --to 2026-11-15
```

After a line of progress on standard error, it prints this report:

```text
Week of     New  Continuing  Ads
2026-11-02    2           0    3
2026-11-09    1           2    3

Vacancy 1: new
  board/b1    2026-11-02 to 2026-11-08  Acme  Baker          Sydney NSW
  partner/p1  2026-11-04 to 2026-11-10  Hunt  Artisan Baker  Sydney NSW

Vacancy 2: new
  board/b2  2026-11-02 to 2026-11-08  Banksia  Registered Nurse  Sydney NSW
  board/b3  2026-11-11 to 2026-11-17  Banksia  Registered Nurse  Sydney NSW

Vacancy 3: new
  board/b4  2026-11-09 to 2026-11-15  Coastal  Driver  Sydney NSW
```

The five ads are three vacancies, since an agency copied the baker's ad and the nurse's was reposted. A vacancy is new in the week of its first ad, and continuing in any later week when one of its ads is up.

To use the real services, set `BOARD_URL`, `BOARD_TOKEN`, `PARTNER_URL` and `PARTNER_TOKEN`, and run `tmp/main` by itself.

## The weekly run
**Use both `--store` and `--read-ahead` for your weekly count.** An ad is often taken down before its repost appears, and then the services no longer have it. `--store` names a folder that remembers such ads, and `--read-ahead` saves their descriptions while they can still be had. Without both, their reposts can be counted as new.

These are two weeks' runs. `--today` belongs to the stand-in, and has it list only the ads that are up on that day.

```sh
python3 demo/stand_in.py --today 2026-11-08 \
  tmp/main --from 2026-11-02 --to 2026-11-08 --store tmp/ads --read-ahead
python3 demo/stand_in.py --today 2026-11-15 \
  tmp/main --from 2026-11-09 --to 2026-11-15 --store tmp/ads --read-ahead
```

The second run knows that the nurse's ad is a repost, though its original has gone:

```text
Week of     New  Continuing  Ads
2026-11-09    1           1    2

Vacancy 1: not listed in these weeks
  board/b1    2026-11-02 to 2026-11-08  Acme  Baker          Sydney NSW  delisted
  partner/p1  2026-11-04 to 2026-11-08  Hunt  Artisan Baker  Sydney NSW  delisted

Vacancy 2: continuing
  board/b2  2026-11-02 to 2026-11-08  Banksia  Registered Nurse  Sydney NSW  delisted
  board/b3  2026-11-11 to 2026-11-17  Banksia  Registered Nurse  Sydney NSW

Vacancy 3: new
  board/b4  2026-11-09 to 2026-11-15  Coastal  Driver  Sydney NSW
```

Give the real services a store of their own, or the stand-in's ads will be counted with theirs.

## Options
| Option | Meaning | Default |
|-|-|-|
| `--from`, `--to` | A day in the first and in the last week. Weeks run from Monday to Sunday | required |
| `--title` | Count only the ads whose titles have all of these words | the whole market |
| `--gap` | The most days from an ad's last day to its repost | 30 |
| `--similarity` | The percentage of the shorter ad's own wording that must be in the other | 40 |
| `--rate` | The most detail requests in a minute, to each service | 60 |
| `--max-details` | The most ads to ask for in full | no limit |
| `--store` | A folder that remembers ads from one run to the next | nothing is saved |
| `--read-ahead` | Spend what's left of `--max-details` on other ads, for later runs. It needs `--store` | |
| `--json` | Print JSON in place of tables | |

A detail request asks a service for one ad's description. Those are rate-limited, so they're spent on *likely duplicates*, which are ads whose summaries look alike, and on a few samples that show each advertiser's *stock*. That's the wording that it puts in ads for different jobs, such as a paragraph about itself.

The report has two warnings. Both go on standard error too, and JSON always has their numbers.
- **"Some vacancies may be counted twice"** means that a likely duplicate wasn't read, because of `--max-details` or because it was withdrawn. It then stands as a vacancy of its own. JSON's number is `unread_likely_duplicates`.
- **"Some vacancies may have been merged"** means that ads share a vacancy though their stock couldn't be checked. Either their advertiser has ads under other titles, none of which was read, or they quote another advertiser whose ads weren't read. JSON's number is `ads_with_unchecked_stock`.

A report with neither warning can still be wrong, in the ways that are listed under [Limits](#limits).

The exit code is 0 with a report, 2 for a wrong option or setting, 3 if a service failed, 4 if the output was lost, and 5 if the store can't be used.

## What's proved, and what's only tested
The proofs go from the ads that were listed and the descriptions that were read, to the vacancies and their weekly counts. They cover every input on which the code returns, and say nothing of how long it takes. They're about the ads that one run reads, so they don't cover stock that those ads don't show. The terms that they use are explained further down.

Two jobs are only tested, and everything below relies on them:
- **Reading and printing are only tested.** That means asking for every page, turning the replies into ads and descriptions, reading the store back, and printing the report and its warnings.
- **Making sense of text is only tested.** That means splitting it into words, sentences and runs of words, and picking out closing dates, references and contacts. It also means telling that two places, advertisers, titles or descriptions are the same, and turning pay into a yearly amount.

**Every ad is in exactly one vacancy.** That's proved, even for an ad that's on several pages. It's also proved that the report has each ad once, or with `--title`, each ad that has the words and no other.

**Page order doesn't matter.** It's proved that the ads, and which of them are likely duplicates, are the same in any page order. That the whole report is then the same is only tested.

**Different places stay apart.** It's proved that no vacancy has ads in two states, two regions or two suburbs.

**Stock alone doesn't join ads.** It's proved that ads only share a vacancy through a chain of matches. Apart from plain reposts, a match needs five shared runs of words, or most of the runs of two ads from one advertiser, and each of those runs has a word that isn't known stock, wherever the lines break. Closing dates, references and contacts don't count, unless an ad has nothing else but stock and the sentence has other words too. That one contact doesn't join two titles is only tested.

**Finding stock is partly proved.** If an advertiser's two ads have no title word in common, and differ enough to be two jobs, it's proved that all the runs that they share are stock. Finding it when the titles share a word, or when the title has to decide, is only tested. So is choosing the samples that show it, a quoted advertiser's included, and replacing withdrawn ones.

**Reposts are read.** It's proved that the search begins one gap before the first week, and that two ads are likely duplicates exactly when their place, pay and dates fit and their titles or teasers are alike. With no `--max-details`, both are then chosen to be read, unless the later one lacks the words of `--title`. Following a vacancy further back, through ads that lack the words, is only tested. So is the rule that other occupations' duplicates get no requests, unless they're stock samples or likely originals.

**Reposts are grouped.** It's proved that likely duplicates are one vacancy if they're read, share the runs that a match needs, and reach `--similarity` without the stock. It's proved that two ads are a plain repost exactly when they have the same advertiser, title and description, and each has a word outside that advertiser's stock. They're then one vacancy at any `--similarity`, if they're read and fit in place, pay and dates. There are two exceptions. An ad with no suburb is kept from its match if their vacancies are in different suburbs. And two ads under different titles don't match if they have only stock and contacts, and those don't name the job. Telling which ads the second covers is only tested. So is whether a real repost reaches `--similarity`, and keeps its duties when the stock is removed.

**The weeks are counted as described.** It's proved that they run from Monday to Sunday with none missing, and that a vacancy is never new outside the week of its first ad. In later weeks, it's continuing exactly when one of its ads is up. With `--title`, it's only counted in the weeks when an ad with the words is up, and hiding its other ads doesn't change whether it's new or continuing. That it's new in its first week is only tested, and so is the number of ads in each week.

**Requests stay within your limits.** It's proved that no more ads are asked for than `--max-details` allows, replacements and reading ahead included, and that only ads with the words of `--title` are chosen for reading ahead. The rate is only tested, and so is the order of reading ahead.

**A failed request means no report.** It's proved that there's none if a page couldn't be read, or if asking for a description failed. It's only tested that nothing is taken for a withdrawal but a 404, a 410 or an id that can't be asked for. Nothing is proved about a list that changes while it's being read. Tests check that it gets a report, within the limit on page requests, and that no ad that stayed up is missed.

**The report warns of what wasn't read.** Without `--title`, it's proved to warn exactly when a likely duplicate wasn't read. With it, the report warns at least when either ad of a likely pair wasn't read, and the later one has the words. It's also proved to warn whenever an ad shares a vacancy, and either its advertiser has ads under other titles, none of which was read, or it was found to quote an unchecked advertiser. Finding those quotes is only tested. So are the numbers in the warnings, and that there's no warning otherwise.

**Odd ads don't stop a run.** That's only tested, along with the line that names such an ad. It's proved that the function that reads a closing date moves one that's too early to the day of posting, and changes no other.

**A saved answer stands in for a request.** It's proved that a saved description is only used for an ad that the run has chosen, and never in place of a fresh one. An ad isn't asked for if it's delisted, or has an answer that was saved after its last saved change. It's only tested that each change is saved, and that the whole report is the same with a store as without, while the ads stay the same.

**Delisted and bumped ads get the dates that are described below.** It's proved that a delisted ad is only included if its own dates, from before any bumps, have it up in the period searched. It closes on its own date or on the last Sunday saved for it, whichever is earlier, unless that Sunday is before it was posted. When a saved ad changes, it keeps its earlier date just if it's bumped within the gap, or its posting date, advertiser, title and place stay the same. It's grouped and counted from that date, and nothing else about a listed ad is altered. It's only tested that the right Sunday is saved, that saving other ads leaves an ad's date alone, and that every such ad is included, with its last description.

**The store's safety is only tested.** That covers keeping answers through a failure, a kill or a power cut, finding damage and leaving it alone, keeping a second run out, and not saving tokens.

`stet prove` checks the proofs, and `stet test --scripts` runs the tests. Those in src/main.tests and src/end_to_end/ run the whole command against fakes, with retries, failing services, pages that change and failing disks. test/market.py runs the built program on a made-up market, partly in English, and checks every group and count. test/long_running.py times `--title` against the whole market, and test/readme.py runs the examples above. **The thresholds for matching haven't been tried on real ads.**

## Counting one occupation
    tmp/main --from 2026-11-02 --to 2026-11-29 --title "registered nurse"

The counts and the list then have only the ads, delisted or not, whose titles have every one of those words, in any order. Words are whole, and case and punctuation are ignored, so `nurse` finds "Nurse/Midwife" but not "Nurses Wanted". Here, and wherever else words are compared, ™ is punctuation and accents on Latin letters are ignored, so `cafe` finds "Café™". In other scripts, a word's marks are part of it. Every word counts, even "casual". Teasers and descriptions aren't searched. If no ad has the words, the weeks are all zeros. A `--title` with no letter or digit is a wrong option.

Both lists are still read whole, so the number "listed", the lines that name odd ads and the ads that a store gets are for the whole market. But duplicates in other occupations get no detail requests, use none of `--max-details` and add no warning, and `--read-ahead` only reads ads with the words.

Two kinds of ad are read though they lack the words. They use `--max-details`, and are never shown or counted:
- **Stock samples,** since only an advertiser's other jobs can show its stock. That includes an employer that two matching ads name. Another occupation's duplicate is only taken if no other ad would do as well.
- **Likely originals** of an ad with the words, which are its likely duplicates from the same day or earlier. If one matches, its own are read too. The warnings include these ads.

**A repost isn't new just because its title is.** If "Registered Nurse" is reposted in a later week as "Registered Nurse - Nights", `--title nights` shows that vacancy as continuing, and as new in no week.

## Remembering ads
The folder that `--store` names is made if it's missing. It gets every ad that's listed, and every answer to a detail request, withdrawals included. Tokens are never saved.

**Descriptions.** An ad is only asked for again if its title, advertiser, teaser, place, pay or dates have changed since its answer. If it then proves withdrawn, its old description is used. Ads are chosen and compared as they are without a store, but a saved answer costs nothing of `--max-details` or `--rate`, and isn't in the number "to read in full". So repeated runs on a small budget get further, as long as it's enough for one more pair and its samples. A saved description that a run doesn't choose plays no part in its report, even for stock.

**Delisted ads.** A saved ad that's missing from a run's lists is delisted. It's taken to close on its own closing date, or on the latest Sunday counted by any run that listed it, whichever is earlier. That date is a guess, since the services don't say when an ad was taken down. If it was then up in the period that's searched, it's grouped and counted like any other, and otherwise it's left out. (NOTES.md has an exception, for a closing date that's too early.) It's never asked for, and has its last saved description. Failing that, it's treated as withdrawn, and isn't chosen as a stock sample. Its line in the report ends with "delisted", and JSON gives every ad `delisted`, true or false. If it's listed again, it's an ordinary ad.

**Bumped ads.** An ad is bumped if its posting date moves later, while its id, advertiser, title and place stay the same. The new date has to be within this run's `--gap` of the old closing date or, if there was none, of the last Sunday then saved for it. It's shown once, and is grouped and counted as up from its earlier posting date to its present closing date. The days between are a guess, since it may have been down for some of them. This holds through several bumps, and after it's delisted. Any other change replaces the ad. A report that ends before the new date shows the ad as delisted, since the services no longer list it for those weeks.

**Reading ahead.** An original isn't a likely duplicate until its repost appears, and by then it may be gone. After the usual choices and replacements, `--read-ahead` spends what's left of `--max-details` on the other listed ads that have no answer saved since they last changed. The latest posted go first, then the board's before the partner's, then by id. They're only saved, and don't affect that report.

**Failures.** A run that exits with 3 keeps every answer that it got. One that's killed, or loses power, loses at most its last 100, and the next run just works. If the store can't be read or written, is found to be damaged, or is in use by another run, the exit code is 5, and the message names the folder and the reason. A damaged store is left as it is, so restore it or name another folder. Its two files, store.records and store.mark, belong together, so back them up and restore them together, while no run is using them.

## How ads are grouped
1. Two ads are likely duplicates if their place, pay and dates fit, and their titles or teasers are alike.
2. Those are read in full (with `--title`, just the ones that it needs), with up to two of the advertiser's ads under the titles that are least like theirs, to show its stock paragraphs. If one of those samples has been withdrawn, the next best is asked for, until two are read, none is left or six have been tried. Samples count toward `--max-details` and `--rate`, and replacements get only what's left after the first choices.
3. The stock is removed, and so are sentences that give a closing date, a reference or a contact. What's left is compared in overlapping runs of four words. A plain repost matches without that.
4. Ads that match, directly or through others, are one vacancy.
5. If two ads were joined, and both name a third advertiser that has ads under two or more titles, its stock is checked too. Unless its ads under two titles have been read already, up to three are, and the ads are grouped again. If withdrawals leave fewer than two titles, more are asked for, until six have been tried. They count toward `--max-details` and `--rate`. If two titles still haven't been read, the two ads count in `ads_with_unchecked_stock`.

NOTES.md has the details.

### Duties or a contact?
A sentence gives a closing date, a reference or a contact if it has an email address, a phone number, or a cue such as "closes" or "call" with a number, a date or a name among the next five words. But **a place, a tool or a client isn't a contact.** So a name doesn't count if it comes after "about", "across", "for", "from", "in", "near" or "using", as in "enquiries from Medicare", and nor does anything after "close to". "Ask for Mei" is still a contact.

Two ads that have nothing but stock and such sentences are compared by those sentences, if they have the same title, or one of the sentences names the job, as in "Cleaner wanted, call 02 9555 0101".

### Plain reposts
An ad is a plain repost of another if they have the same advertiser, title and description. In the description, case, punctuation, spacing and line breaks are ignored, and so are the sentences that give a closing date, a reference or a contact.

A plain repost counts as wholly similar to its original, at any `--similarity`, whatever stock other advertisers' ads show. Both still have to be read, and their place, pay and dates still have to fit.

There's one exception. If the advertiser's own ads show all of that description to be stock, or nothing is left of it, the two are compared like any other ads. One word that isn't stock is enough to avoid that, even in a paragraph that's mostly stock.

### What counts as stock
Stock is wording that one advertiser uses for two different jobs, in ads that were read in this run. It's then removed from every ad, whoever placed it, before any two that aren't a plain repost are compared. It's found and removed wherever the lines break, so a heading is stock whether it has a line of its own or runs into a paragraph. A new title alone doesn't make a different job. Two ads are for different jobs if each has at least 10 words in sentences that the other lacks, and they have 40 such words between them.

Ads that differ by less can't settle whether they're one job with a line changed, or two brief jobs under the same stock. If the advertiser's ads have already shown stock in either, the rest is taken for the job. Otherwise the program guesses, and the title decides:
- Under the same title, they're one job.
- Under different titles, they're two jobs if each has a sentence, of five words or more, that the other lacks. If the titles have no word in common, it's enough that one ad adds 20 words.

## The services
Each gets its token as `Authorization: Bearer`. A list has the ads that were up on any day between two dates. A description is plain text, with a line for each paragraph. Fields marked `?` may be missing or null.

| Request | Reply |
|-|-|
| Board: `GET /ads?from=DATE&to=DATE&page=N`, from page 1 | `{ads, total_pages, total_ads}`. An ad is `{id, title, advertiser, teaser?, location: {state, region, suburb?}, salary?, posted, closes?}` |
| Board: `GET /ads/ID` | `{description}` |
| Partner: `GET /listings?since=DATE&until=DATE`, and then with `&cursor=` | `{listings, next_cursor?}`. A listing is `{reference, headline, company, summary?, state, area, suburb?, pay?, listed, expires?}` |
| Partner: `GET /listings/REFERENCE` | `{body}` |

Ids are strings, and dates are like `2026-11-02`. Pay is `{min, max?, per}` in dollars, where `per` is `hour`, `day`, `week`, `month` or `year`. A detail request for a withdrawn ad gets 404 or 410.

The board's list may change while it's being read, so long as its ads keep their order. When its total falls, the program goes back for the ads that may have moved to an earlier page. The report has every ad that was listed from the first page request to the last, and one that was posted or withdrawn meanwhile may be in or out. If an ad may still be missing, the exit code is 3, after at most five page requests for each page of the list at its longest. A whole list that doesn't change takes one request for each page, and one that changes after every request usually takes two to four. A list that gains a page or more at every request gets no report.

An odd ad doesn't stop the run:
- Pay that isn't a range of dollars in one of those units counts as no pay.
- An ad that closes before it's posted closes on the day it's posted.
- An ad whose id can't be asked for, such as "..", is counted, and treated as withdrawn.

An ad whose pay or closing date was treated so gets one line on standard error, with its service, its id and which it was. Anything else that's malformed, such as an ad with no title, stops the run.

## Limits
### Limits that give no warning
In each of these cases, the report looks whole and the exit code is 0.

**Two openings can be counted as one.**
- Stock is only found if one advertiser is seen to use it for two jobs, in ads that the run reads. Other stock can still join two ads, and so can a phrase of under four words, unless it's next to other stock or is a whole sentence or line in both jobs.
- A quoted employer's stock isn't checked if it names nobody, or only gives part of a name, so it can join two agencies' different jobs.
- Where the title has to decide, it can be wrong. If an employer's only two ads have one title, and a short sentence of duties each, they're one vacancy.
- If an advertiser has two templates that share a heading such as "About us", two brief jobs under one of them can be merged, when only the other is known as stock.
- Duties such as "Call Telstra customers" or "Close the shop at 9pm" are taken for a contact or a closing date, so two jobs that differ only in those may be one vacancy.
- One contact can join two otherwise empty ads under one title.
- One agency ad can join two employers' openings, if it quotes both, or has little more than a sentence that both use.
- An ad with no pay can join two ads whose pay doesn't fit, if it matches both.

**One opening can be counted as two.**
- A small change of title hides a repost, unless the teasers are alike. "Nurse" and "Nurses" are never compared, and nor are "Cleaner - REQ4821" and "Cleaner - REQ5930".
- A suburb that's written differently, such as "Bondi" and "Bondi NSW 2026", is another place.
- A repost with more than a sentence or so replaced looks like a different job. The wording that it kept is then taken for stock, and other ads that have only that wording are counted separately, apart from plain reposts. So an agency's two ads for one job, under different opening paragraphs, are two vacancies.
- If an employer's only two ads are a job and a repost with a new title and a replaced sentence, the title decides that they're two jobs.
- A contact that isn't recognized is taken for duties, so a new name there counts as an edit. That's so of "Reach out to Mei Tanaka" and of "Contact our manager in Bondi, Priya". The other way round, a copy may be missed if its duties are taken for a contact.
- Duties are lost with a paragraph that's at least half stock, unless about 25 words of them are in sentences that have no stock. An edited repost or a copy is then counted as new.
- In a language that has no spaces between words, such as Chinese, an agency's copy of a short ad may have too few runs to match.

**`--title` can differ from the whole market.** It reads fewer ads, so it finds less stock. And a later repost that lacks the words isn't read just to join two earlier ads, so `--title` can call a repost new when the whole market doesn't.

**An ad can be missed.**
- The partner gives no total, so an ad that's missing from its pages isn't noticed. The board's total can't show a withdrawal that's hidden by a posting between the same two requests, and then an ad that stayed up can be skipped.
- If a service lists one id twice, under two dates or in two regions, only one of the two is counted.

**A store can mislead.**
- A delisted ad is taken to close by the last Sunday counted by a run that listed it. So if you skip some weeks, a repost that was within the gap of its real closing date can be counted as new.
- One run with a mistyped `--to`, far in the future, stays in the store. An ad that it listed with no closing date is continuing until then, even after it's taken down.
- A description that changes while its summary stays the same isn't read again. If "Details to follow" was saved, that ad's repost is counted as new.
- One id that's seen under an earlier date and then a later one is taken for a bump, even if the service lists both all along. The report then differs from one without a store.
- A store doesn't know which services filled it, so the ads from a test board are counted as delisted vacancies.
- An older store.mark that's put back alone isn't seen as damage. The records that were saved after it are ignored, and erased for good when a run next saves anything.
- If you restore a backup while a run is using the store, that run succeeds, but it damages the restored store, and the next run refuses it.

**The rate starts afresh in each run,** so several runs in a row can exceed `--rate` between them.

### Limits that give a warning or an error
- A pair is read with its samples or not at all. If `--max-details` is too small for that, which can take six ads, no run reads the pair, however often it's repeated.
- With `--title`, other occupations' ads can cost requests and add to the warnings, as likely originals or as samples. An "Aged Care Nurse" needs another employer's earlier "Aged Care Cook" to be read.
- A store remembers a 404 as a withdrawal, even if it was only a passing fault. The ad isn't asked for again until it changes, and is warned of if it's a likely duplicate.
- A call is tried up to five times, but retries stop if most of a service's calls are failing. So if every detail request fails once, a run exits with 3 after a few dozen ads.
- A malformed description stops the run with exit code 3, even if the ad was only being read ahead. Every run with `--read-ahead` that reaches that ad then fails.

### Time and memory
Nearly all of a run is spent waiting for the rate limit. These figures leave that out, and are from made-up markets.
- A market of 74,000 ads, almost all read in full, took about 15 seconds of processor time and 1.5 GB, or 1.8 GB with a store. On another, grouping again after reading a quoted advertiser's ads added a third to the time.
- Nothing is ever removed from a store, and one with 74,000 ads and their descriptions took 194 MB. Each run reads all of it, and holds every saved ad's summary in memory, but only its own ads' descriptions.
- An advertiser with thousands of near-identical ads is slow, since every two of them are compared. 4,800 took 15 to 45 seconds, or 70 if every paragraph of each was edited.
- A common title is costly, even with a small `--max-details`. 5,000 ads with one title in one region took 1.3 GB, and 10,000 took 5.4 GB. One chain's 20,000 ads, all with "Team Member" in their titles, took about 30 seconds, and 40,000 took over four minutes.
- `--title` saves requests. On a market of 69,000 ads, an occupation with 1,700 took 3,100 requests in place of 68,000.
- With 40,000 saved ads that have the words, and one vacancy that was reposted weekly for a year without them, `--title` took about as long as the whole market. But each step back looks again for the stock of the advertisers whose ads it reads. So it's slower if hundreds of advertisers have such a vacancy, or if one does that has thousands of the ads.
