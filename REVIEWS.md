# Reviews

## 2027-01-07, after `--title`
I ran the built program against fake services. I tried the edges of the gap and of pay, odd titles and ids, the rate, slow and failing calls, and stores that were cut short, altered, linked, in use or replaced. On 2,500 small random markets, `--title` kept exactly its ads, kept to `--max-details`, and gave the same report in any page order and with a store.

Below, runs go from 2026-11-02 to 2026-11-29. Ads are in Sydney, have no teaser, and close after 13 days, unless it says otherwise.

### Bugs
1. **`--title` silently misses a word that has ™ after it.**
   - Input: one ad, "Scrum Master™", and `--title "scrum master"`.
   - Right: one new vacancy, as for "Scrum Master®". The title has both words, and the ad is in the report without `--title` (rule 15).
   - Seen: all zeros, no warning, exit 0. Without `--title`, its repost as "Scrum Master", with the same description, isn't read and is counted as new. Words aren't whole in Hindi either: `--title माली` also finds "मूल".
2. **One long-running vacancy makes `--title` take minutes, where the whole market takes seconds.**
   - Input: 52 weeks from 2026-11-02, with every answer already in a store. There are 20,000 vacancies with "Nurse" in their titles, each with two ads of 280 words, from 500 employers in 40 regions. One more vacancy is reposted every week with the same description, and is up for seven days each time. Its title is "RN" 51 times, and then "RN Nurse".
   - Right: seconds. The ticket wants `--title` to be quicker, and the same run without it takes 5 s.
   - Seen: `--title nurse` takes 46 s, and 213 s with `--gap 7`, though it makes no detail request. Without those 52 ads it takes 8 s.
3. **Repeated runs on a very small budget never get further.**
   - Input: one employer has "Registered Nurse" on 2 and 23 November, and "Driver" on 2 and 16 November. Run three times with one `--store` and `--max-details 3`.
   - Right: README.md says that such runs "get further each time", so the second should finish the four ads.
   - Seen: no run asks for anything. Each has four vacancies, and warns of four unread ads.

### For the owner to decide
Most of these are gaps that README.md or NOTES.md names. I saw each one. The first seven give **no warning**.
1. **`--title` can merge two openings on stock alone.** Two agencies advertise different "Registered Nurse" jobs, and both quote the employer's stock. The employer lists only drivers and a cook. The whole market has two nursing vacancies, and `--title nurse` has one.
2. **`--title` can call a repost new when the whole market doesn't.** One description runs as "Registered Nurse" on 2 November, "RN Nights" on the 16th and "Registered Nurse (RN)" on the 23rd. The last two share a teaser. The whole market has one vacancy, new on the 2nd. `--title nights` has it as new on the 16th.
3. **A small change of title hides a repost,** unless the teasers are alike. "Café Manager" and "Cafe Manager", or "Nurse" and "Nurses", are two new vacancies, with one advertiser and one description. `--title cafe` doesn't find "Café Manager" either.
4. **A store can still count a repost as new.** An ad that's bumped from 2 to 23 November under the same id is new in the first week's report, and new again on the 23rd, though the store saw both. So is a repost on 14 December of an ad that closed on 30 November, if that one is delisted and the last run only counted to 8 November.
5. **An ad with no pay joins jobs whose pay doesn't fit.** Two ads with one title and description, at $60,000 and $120,000, are one vacancy if an agency's copy gives no pay.
6. **Two brief jobs under one title are merged,** if they're the employer's only ads: "Clean the kitchens at night" and "Wash windows on weekday mornings", each after the same stock.
7. **An ad that stayed up can be missed.** With a, b, c and d on pages of two, a is withdrawn and e is posted after page 1. The report lacks c.
8. **Other occupations' duplicates can cost requests and warnings,** against the ticket's words (see NOTES.md's open questions). For one "Aged Care Nurse", `--title nurse` asks for another employer's two earlier "Aged Care Cook" ads, and with `--max-details 0` it warns of three unread. On bug 3's ads, `--title nurse --max-details 2` reads nothing, since it wants both drivers as samples.
9. **A passing 404 is remembered for good.** If detail requests get 404 during one run, later runs with that store don't ask again until the ads change. They do warn.
10. **A call may get one try, not five.** If every detail request gets one 503 and then works, the run exits with 3 at about the 50th ad, without retrying it. With one ad in three failing so, it finishes.
11. **Restoring a backup during a run damages the restored store.** I moved the folder away in mid-run, and copied a backup into its place. That run exited with 0, and the next with 5, "it's damaged".
