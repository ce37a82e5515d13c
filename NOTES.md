# Notes

## Open questions
- **What do the two services' APIs look like?** SPEC.md doesn't say, so the program defines one for each. If the real ones differ, only their two client modules should need to change.
- **How is a stock paragraph told from a repost?** Both are wording that an advertiser uses twice. Here it's stock when they use it under job titles that have no word in common.
- **How long is the allowed gap?** It's 30 days unless the analyst chooses another.

## Rules that must always hold
1. Every ad belongs to exactly one vacancy.
2. The order of the pages never changes the groups.
3. Shared stock paragraphs alone never join two ads.
4. An ad that's reposted within the allowed gap continues its vacancy, and isn't counted as a new one.
5. Openings in different places are never counted as one.
6. Detail requests stay within the rate and the number that I allow.
7. I'm never shown counts from an incomplete reading as if they were complete.
