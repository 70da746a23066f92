# Notes

## Open questions
1. **Should tables be live?** The spec doesn't say when a table is worked out. A rival who watched a
   live table would see each catch land in its cell. So the officer publishes a table once its
   period is over, and that period's logs are closed for good.
2. **Who guards against comparing two tables?** The spec protects a table from its own totals, and
   so does the service. A table of zones and a table of their areas, or of two periods that differ
   by a day, can still be subtracted from each other. So can a table that's deleted and published
   again after a late catch. Choosing safe tables is left to the officer, who could also learn a
   diver's catches that way, or by admitting made-up divers.
3. **Is a cell with no catches shown as zero?** No. Nobody is "too few divers", and if zeros were
   shown, every hidden cell would mark a place where somebody fishes. The price is that an unfished
   area or month, or one catch under "(not given)", can hide most of a small table. And the cells
   that are hidden as cover can still hint at which ones were fished.
4. **Is it enough to hide the exact weight?** It's taken to be. A visible total still caps its hidden
   cells, and a diver can subtract their own catch from any sum, so a `min_divers` of 2 protects
   little. The officer should choose 3 or more. Even then, what's left may be nearly all one rival's.
   A limit on the two largest shares together would stop that, but the spec limits only one.
5. **Must every sum that can be worked out meet a table's limits?** Only one line's hidden cells have
   to. A sum across several rows and columns is never one diver's alone, nor two divers' if
   `min_divers` is at least 3. But it may have a dominant diver, or just three. There are too many
   such sums to try each, and ruling them all out in a simple way would hide much more. README.md has
   an example.
6. **How does a diver get back a lost password?** They can't, and one who joins again counts as two
   divers.

## Rules that must always hold
1. A weight is never shown if too few divers caught it, or if one diver caught too much of it. That
   goes for totals too.
2. No row or column with a visible total has exactly one hidden cell.
3. Subtracting what's shown from a total never gives away a hidden catch. No mix of a table's shown
   weights adds up to one hidden cell that has catches, or to catches that are all one diver's. Nor can
   a diver use their own log to get a cell that breaks the limits or, if `min_divers` is at least 3,
   catches that are all one other diver's.
4. Every weight that's shown is the exact sum of its entries, and a published table's figures never
   change.
5. Nobody else can read or change my log, not even the officer.
6. Only members whom the officer has admitted see tables or add to them.
7. One officer always remains.

## Other rules
- Each table has its own limits, and can't be edited. `min_divers` is at least 2. A diver whose share
  is exactly `max_share_percent` isn't dominant, so 100 turns that limit off.
- Nothing says why a cell is hidden, or how many divers a cell has.
- The officer may keep a log like any diver. Starting the server with a new `OFFICER_NAME` adds
  another officer, and a name that has been used adds nobody.
- An officer can revoke another, who is then like any revoked diver, and a diver if admitted again.
  Revoking oneself, or admitting an officer, gets 409 `is_officer`.
- Revoking a diver keeps their catches in the tables, and they can still read their own log. Accounts
  can't be deleted.
- A catch is over 0 and at most 100,000 kg, to the gram. Its date has begun somewhere on Earth.
- A period includes both of its days, spans at most 120 months, and can be published once its last
  day has ended everywhere, at 12:00 UTC the next day.
- Deleting a published table only takes it out of view. It still counts for the quota, its days stay
  closed and its grouping stays in use. Deleting a planned or closing table removes it.
- Areas, fields and choices are never removed, and a field keeps its type. Making a field required
  applies to catches that are added or corrected from then on.
- A grouping can't be edited, or deleted while a table uses it. Each area is in at most one group.
- Only a choice field can be an axis, and a table's two axes differ.
- A table has a line for every area, group, choice, month or year, fished or not. Areas that a grouping
  leaves out go under "(other areas)". Catches without the field go under "(not given)", if any exist.
- Names of fields and groupings are 1 to 40 of a-z, 0-9, _ and -. Those of areas, groups and choices
  are 1 to 60 characters, can't begin with "(", and are compared exactly.
- Quotas: 500 areas, 50 fields, 100 choices in a field, 100 groupings of 100 groups, 1,000 tables and
  50,000 catches for each diver. A text value has at most 500 characters, and a number 6 decimals.
