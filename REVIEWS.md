# Reviews

## 2027-01-07, after `--title`
I ran the built program against fake services. I tried the edges of the gap and of pay, odd titles and ids, the rate, slow and failing calls, and stores that were cut short, altered, linked, in use or replaced. On 2,500 small random markets, `--title` kept exactly its ads, kept to `--max-details`, and gave the same report in any page order and with a store.

Below, runs go from 2026-11-02 to 2026-11-29. Ads are in Sydney, have no teaser, and close after 13 days, unless it says otherwise.

### Bugs
1. **`--title` silently misses a word that has ™ after it.**
   - Input: one ad, "Scrum Master™", and `--title "scrum master"`.
   - Right: one new vacancy, as for "Scrum Master®". The title has both words, and the ad is in the report without `--title` (rule 15).
   - Seen: all zeros, no warning, exit 0. Without `--title`, its repost as "Scrum Master", with the same description, isn't read and is counted as new. Words aren't whole in Hindi either: `--title माली` also finds "मूल".
2. **One long-running vacancy makes `--title` take minutes, where the whole market takes seconds.**
   - Input: 52 weeks from 2026-11-02, with every answer already in a store. There are 20,000 vacancies with "Nurse" in their titles, each with two ads of 280 words, from 500 employers in 40 regions. One more vacancy is reposted every week with the same description, and is up for seven days each time. Its title is "RN" 51 times, and then "RN Nurse".
   - Right: seconds. The ticket wants `--title` to be quicker, and the same run without it takes 5 s.
   - Seen: `--title nurse` takes 46 s, and 213 s with `--gap 7`, though it makes no detail request. Without those 52 ads it takes 8 s.
3. **Repeated runs on a very small budget never get further.**
   - Input: one employer has "Registered Nurse" on 2 and 23 November, and "Driver" on 2 and 16 November. Run three times with one `--store` and `--max-details 3`.
   - Right: README.md says that such runs "get further each time", so the second should finish the four ads.
   - Seen: no run asks for anything. Each has four vacancies, and warns of four unread ads.

### For the owner to decide
Most of these are gaps that README.md or NOTES.md names. I saw each one. The first seven give **no warning**.
1. **`--title` can merge two openings on stock alone.** Two agencies advertise different "Registered Nurse" jobs, and both quote the employer's stock. The employer lists only drivers and a cook. The whole market has two nursing vacancies, and `--title nurse` has one.
2. **`--title` can call a repost new when the whole market doesn't.** One description runs as "Registered Nurse" on 2 November, "RN Nights" on the 16th and "Registered Nurse (RN)" on the 23rd. The last two share a teaser. The whole market has one vacancy, new on the 2nd. `--title nights` has it as new on the 16th.
3. **A small change of title hides a repost,** unless the teasers are alike. "Café Manager" and "Cafe Manager", or "Nurse" and "Nurses", are two new vacancies, with one advertiser and one description. `--title cafe` doesn't find "Café Manager" either.
4. **A store can still count a repost as new.** An ad that's bumped from 2 to 23 November under the same id is new in the first week's report, and new again on the 23rd, though the store saw both. So is a repost on 14 December of an ad that closed on 30 November, if that one is delisted and the last run only counted to 8 November.
5. **An ad with no pay joins jobs whose pay doesn't fit.** Two ads with one title and description, at $60,000 and $120,000, are one vacancy if an agency's copy gives no pay.
6. **Two brief jobs under one title are merged,** if they're the employer's only ads: "Clean the kitchens at night" and "Wash windows on weekday mornings", each after the same stock.
7. **An ad that stayed up can be missed.** With a, b, c and d on pages of two, a is withdrawn and e is posted after page 1. The report lacks c.
8. **Other occupations' duplicates can cost requests and warnings,** against the ticket's words (see NOTES.md's open questions). For one "Aged Care Nurse", `--title nurse` asks for another employer's two earlier "Aged Care Cook" ads, and with `--max-details 0` it warns of three unread. On bug 3's ads, `--title nurse --max-details 2` reads nothing, since it wants both drivers as samples.
9. **A passing 404 is remembered for good.** If detail requests get 404 during one run, later runs with that store don't ask again until the ads change. They do warn.
10. **A call may get one try, not five.** If every detail request gets one 503 and then works, the run exits with 3 at about the 50th ad, without retrying it. With one ad in three failing so, it finishes.
11. **Restoring a backup during a run damages the restored store.** I moved the folder away in mid-run, and copied a backup into its place. That run exited with 0, and the next with 5, "it's damaged".

## 2027-01-07, a second look
The program hasn't changed, so all of the above still stands. This time I tried the wording of ads, broken replies and large markets, again with the built program and fake services. These held:
- Replies that were cut short, compressed, redirected or slowed by Retry-After, odd pay, control characters in titles, and extreme options.
- 4,000 random boards that gained or lost up to eight ads between requests. No report lacked an ad that stayed up. 144 runs gave up with exit 3.
- 600 random markets, where a store that was filled for other weeks and gaps never changed the report.
- Stop signals, a store that couldn't grow, a zeroed or empty store.mark, and a full output.

Dates and defaults are as above. NURSE is the ticket's description.

### Bugs
1. **Duties that say "close to" somewhere are ignored, so two different jobs become one vacancy.**
   - Input: one advertiser has two ads titled "Cleaner", on 2 and 16 November. Each description has the heading "Cleaner", and then one line:
     - "Vacuum and dust twelve floors of offices close to Central station, from six until ten each weeknight."
     - "Disinfect wards and operating theatres at a private hospital close to Manly wharf on weekend mornings."
   - Right: two vacancies, and new is 1, 0, 1, 0. They share no run of four words. README.md only lets a plain repost differ in a closing date, a reference or a contact, and these lines are none of those. The program gets it right with "near" for "close to", or without the heading.
   - Seen: one vacancy, new is 1, 0, 0, 0, and there's no warning. They're also merged at `--similarity 100`, when both add stock that the advertiser's other ads show. So are two jobs whose duties begin "Answer phone enquiries from NDIS participants" and "Call Telstra customers".
   - It goes wrong the other way too: an agency's word-for-word copy of the first ad is counted as new. With "near", it's grouped.
   - NOTES.md's rule on cues does describe ignoring such lines. I count it as a bug since no owner would want these answers.

### For the owner to decide
I saw each one, and most follow from a rule or a gap in README.md or NOTES.md. The first nine give **no warning**.
1. **An older store.mark erases what was saved after it.** I put back only that file, from one run earlier. The next run exited with 0, and cut three ads and their descriptions out of store.records for good. README.md says that the files belong together, but also that damage is left alone.
2. **One agency ad can merge two employers' openings.** Two hospitals' different "Registered Nurse" ads both say "You must hold current AHPRA registration and have full working rights in Australia." They're two vacancies, until an agency posts little more than that line. Then all three are one. An agency ad that quotes both jobs in full does the same.
3. **A shared heading lets stock merge unrelated jobs.** An employer's "Cleaner" and "Porter" have one teaser, one template, and a short sentence of duties each. Its other ads use another template. They're two vacancies, but one if both templates begin with the line "About us".
4. **A new reference or contact can still make a repost new** (rule 4). "Cleaner - REQ4821" and "Cleaner - REQ5930", with one description, aren't even read. And NURSE is two vacancies if its title gains "- Nights" while "Reach out to Mei Tanaka." becomes "Reach out to John Papas."
5. **A saved description can be stale for good.** An ad is read ahead while it says "Details to follow.", and then gets NURSE, with the same summary. Its plain repost is new with the store, and continuing without.
6. **One mistyped `--to` stays in the store.** After a run to November 2027, an ad with no closing date is taken down. February's report still has it as continuing in every week.
7. **A store doesn't know which services filled it.** After a run against another `BOARD_URL`, such as a test board, that board's ads are counted as delisted vacancies.
8. **The partner's second listing under one reference is dropped.** If it lists p for both 2 and 23 November, the last week has no vacancy. If it lists p in two regions, only one is counted.
9. **Some word-for-word repeats are counted as new:** an agency's copy of a four-line ad in Chinese, and a repost whose suburb goes from "Bondi" to "Bondi NSW 2026".
10. **Reading ahead can cost the whole report.** If one ad that's only read ahead has a null description, every run with `--read-ahead` exits with 3. Without the option there's a report.
11. **`--rate` starts afresh in each run.** Three runs in a row with one store, `--rate 10` and `--max-details 10` made 30 requests within a second.
12. **Common titles are costly, even with `--max-details 100`.** 5,000 "Registered Nurse" ads in Sydney, from 500 employers, took 1.5 GB, and 10,000 took 6 GB. One chain's 20,000 ads, all with "Team Member" in the title, took 34 s. With 40,000, I stopped it after 280 s, before its first detail request.
