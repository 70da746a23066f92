# Reviews

## 2027-01-06: independent review

Tried on the built server: odd dates, weights, names and field values; other people's ids, cursors
and idempotency keys; restarts with a diver's name as the officer's; tables of 500 areas by 120 months
with 300 divers, published while others wrote; and each gap that README.md and NOTES.md named. The
claims were read against README.md. Below, `min_divers` is 3 and `max_share_percent` is 60.

### Bugs, both fixed
1. **A diver could work out a rival's hidden catch exactly.** In a table of three areas by three
   months, only Ann fished A in January (47.5 kg), only Bo fished B in February (12 kg), and three
   others fished every other cell. Bo shouldn't be able to get Ann's catch by subtraction. But just
   those cells' rectangle was hidden, so February gave him 162 - 90 - 12 = 60 for A, and A's row gave
   197.5 - 90 - 60 = 47.5. Of 160 drawn tables, 18 had such a leak, and none of them does now.
2. **A refused publish closed its period.** Publishing a second table under a used `Idempotency-Key`
   should either work or do nothing. It got 409 `key_reused`, left the table `closing`, and divers'
   catches in that period were refused.

### Gaps for the owner to decide, worst first
Each was seen in the program as it is now. The spec rules none of them out. The question numbers are
those that NOTES.md had then. The owner has since had 1 and the first half of 7 mended.
1. **Two tables (NOTES.md, question 2).** Tables that ended on 27 and 28 February were both shown
   whole, and differed by exactly Ann's 77.7 kg, in her area. The service could refuse a table whose
   period overlaps a published one's, but the officer would then get one view of each period.
2. **A diver's own large catch (question 4).** A cell of 900 kg (Ann), 5 and 5 was hidden. When one of
   the others logged 900 kg more, true or not, it showed 1,810, which gives him Ann's to about 1%. A
   limit on the two largest shares together would hide it.
3. **Narrow bounds (question 4).** Ann's lone 500 kg was covered by cells of 360, 360 and 3 kg, so the
   totals showed that it was at least 497. Requiring a margin either way would hide heavier cells.
4. **The pattern of hidden cells (question 3).** Three divers fished four areas from January to March,
   and Ann alone fished one area in April. Her area was the only row with two cells shown, and the
   others had one. That marks the place, but not the weight.
5. **A sum across several lines (question 5)** can be mostly one diver's, as in README.md's example.
6. **Empty lines cost a lot (question 3).** With nobody fishing in April, 8 of the 12 safe cells of
   that table were hidden. One catch without a species hid all 8 cells of a table by species. Showing
   zeros would save most of those, but would show where nobody fishes.
7. **Accounts (question 6).** A second officer can't revoke the first. Names that look alike, such as
   "ann" with a Cyrillic "a", can both join, and the officer admits people by name alone.

## 2027-01-07: second review, after rate tables and late catches

Tried on the built server: odd dates, numbers and text; strangers; a repeated late catch, with and
without a key; data from the build before late catches; the limit on overlap; a full rate table of 500
areas by 120 months; and a kill during a publish, then two publishes at once. 630 drawn tables, of both
kinds and with late catches between them, were checked against an exact rival written for this review.
It found no wrong figure and no leak that NOTES.md rules out. The one bug is in speed. Below,
`min_divers` is 3 and `max_share_percent` is 60 unless it says otherwise.

### Bug, since fixed
1. **A sparse year can take over 30 seconds a publish, in cases that NOTES.md doesn't excuse.** The
   owner asked that 12 monthly and 6 yearly tables, of 100 areas and 50 divers, each be published within
   30 seconds. NOTES.md excuses only three fields of 16 choices, or fields of more than 16. Draw 5,000
   catches evenly over divers, areas, months and choices, at 20 to 300 kg, on the 15th. Publish each
   month by area and field `w`, and then these for the year, in order. The figures did come out. Times
   are from an otherwise idle machine with 4 cores.
   - **Four fields of 12 choices, and no late catches:** area by `x`, area by `y`, area by `z`, `w` by
     `x`, `y` by `z`, `x` by `y`. The last two took 37 s and 63 s.
   - **Two fields of 16 choices, with drawn late catches after each table:** `w` by `x`, area by `x`,
     area by month, month by `x`, month by `w`, area by `w`. With 25 late catches each time, the last
     took 36 s, where README.md gives 20 s as the slowest. It took 51 s with 50, and 21 s with none.

### Gaps for the owner to decide, worst first
Each was seen in the program as it is now, and neither the spec nor the ticket rules it out. Unless it
says otherwise, three divers logged 20 kg each in four areas, in January and in February, and a first
table by area and month showed all of it.
1. **One late diver can blank every later table of a period.** Ann added 0.001 kg late in each of the
   eight cells. The next table by area, and one by zone and year, showed nothing, not even the grand
   total. Nobody can remove those catches, and the officer can't see whose they are. An honest late
   logbook from everywhere would do the same, until two more divers are late there. Leaving late
   catches out until three divers have some in a cell would avoid this, and gap 5.
2. **The sum of late catches isn't held to the share limit.** Ann was late with 80 kg in A's January,
   and two others with 0.5 kg each. The next table showed 141 where the first had 60, so everyone gets
   a sum that's 99% Ann's. Two rivals who send those small catches on purpose get hers exactly.
3. **Two rivals can open a hidden cell after they've seen it.** Ann alone fished A in January (47.5 kg),
   and the first table hid it. Bo and Cy each added 30 kg there late, and the next table showed 107.5.
   Pooling logs was a known gap, but they can now pick the cell afterwards. Bo alone got nothing.
   NOTES.md says that such a cell is "still kept from later tables once late catches have filled it",
   which is true of its old weight, and not of the cell.
4. **One table with a `min_divers` of 2 lets a lone rival read a late catch.** Ann was late with 33 kg,
   and Bo with 0.001 kg in the same cell. The next table showed 93.001, whether it or the first table
   had the minimum of 2. So going back to 3 doesn't help. Refusing 2 would.
5. **A lone late catch marks its place (NOTES.md, question 1).** After Ann's 10 kg in A's January, the
   next table hid just that cell and its three totals.
6. **A late catch that's mistyped or sent twice stays for good.** Without an `Idempotency-Key`, sending
   10 kg twice logged it twice. And 1,000 kg for 10 made its cell break the share limit.
7. **Rate tables on hours and on minutes give each other away.** Ann added 5 kg and 12 hours to A's
   January, beside 6 hours of the others'. After an ordinary table, one on hours hid that cell, with B's
   as cover. One on minutes, with no share limit, showed B's as 360, which gives A's 18 hours.

The first review's gaps 2 (a diver's own large catch) and 6 (empty lines) were seen again, and a name
with a Cyrillic "a" can still join. Its gaps 3 to 5 are still in README.md, and weren't shown again.

## 2027-01-07: third review, where the second didn't look

Tried on the built server: what a run of tables gives away by which figures it hides; years of weekly
and rolling tables, with many fields, crossed groupings, and 5 to 300 divers; a long publish beside 16
busy callers, sent ten times over, hung up on, and stopped by SIGTERM; full quotas of catches, fields,
groupings and tables; paging; a data file that's cut short, damaged, missing, linked or in use; and data
from the first build and from the one before rate tables. It found two bugs, and no wrong figure or
lost data. Below, `min_divers` is 3 and `max_share_percent` is 60 unless it says otherwise.

### Bugs, worst first
Both have since been answered as the owner asked, and so have gaps 5 and 6. README.md says what's left
of the first.
1. **The officer can get a diver's hidden catch to the gram, with no accomplice or made-up diver.**
   Three divers log 20 kg each in A, B, C and D on 10 January and 10 February 2026, except in A in
   January. Only Ann fished there, for 147.5 kg. Every table covers 1 January to 28 February.
   - A table by area and month hides her cell, and shows 327.5 for January.
   - Tables by year and month hide January with a `max_share_percent` of 45, and show it with 46. So
     she took between 147.375 and 150.65 kg. Any member who sees the two can tell that much.
   - The officer adds a late catch of their own, of 0.277 kg in A on 10 January, and publishes with 45
     again. February is hidden. After another of 0.001 kg, February is shown. So her catch is between
     45% of 327.777 and 45% of 327.778, which leaves only 147.5. With 147.501, it's hidden both times.

   A script with just the officer's token got her exact catch in 21 logs of 21, with weights from 140
   to 260 kg. It took 14 to 19 tables after the first, and deleted each one at once. It should have got
   nothing: NOTES.md's rules 5 and 8 keep her catch from the officer and from a rival's own log. And the
   owner asked that nobody get a catch by comparing tables, except where README.md says that the
   protection stops. That says that hidden cells can show where somebody fished, but not how much.
   The diver has to have the largest share of some total, which a zone can arrange: through one, the
   same steps told 47.5 kg from 47.501. Stepping the share limit also told 9 hidden hours from 9.5,
   and stepping `min_divers` gave the number of divers in a total.
2. **A year of 18 tables with short fields can take minutes, or never be published.** This goes beyond
   the second review's bug, since no field is crossed with another, and none has over 8 choices. Make
   seven fields of 8 choices. Draw 5,000 catches evenly over 50 divers, 100 areas, the days of 2025 and
   the choices, at 20 to 300 kg. Publish each month by area and the first field, and then the year by
   area and each of the other six. The owner asked for each within 30 seconds, and NOTES.md doesn't
   excuse these. The 17th took about 20 s. In one draw the 18th ran for 496 s, and then got 500 for
   needing over 1 GiB. In another it took 328 s. With 20,000 catches it took 3 s. The machine had 4
   cores, and little else to do.

The second review's bug is still there: with two fields of 16 choices, the last table took 36 s in this
draw, even with no late catches.

### Gaps for the owner to decide, worst first
Each was seen in the program as it is now, and neither the spec nor a ticket rules it out.
1. **The limit on overlap can end a series for good.** With three tables each month of the last twelve
   months, the 101st got 409 `too_much_overlap`, and so did those of the next two months. After nine
   years of monthly tables, one for all nine years was refused. One for eight years passed, and then
   only three more tables fitted in those years. Nothing warns of this, and deleting frees nothing.
2. **A mistyped period can't be taken back.** A table that ran to 28 December for 28 February closed ten
   more months. After it was deleted, Bo still couldn't remove a slip of 600 kg in June.
3. **A diver who joins again after losing a password loses their cover.** Ann logged 25 kg under one
   name and 22.5 under the other, and Bo 10 in the same cell. It showed 57.5, which gives Bo her 47.5.
   The owner has left lost passwords as they are, but nothing can join two accounts, or leave one out.
4. **Whoever can read the data folder can read the logs.** A diver's note was there as plain text. If
   the officer runs the server, divers have to trust them. README.md says only that it's unencrypted.
5. **Some pairs of axes are accepted, but hide nearly everything.** By month and year, from November to
   February, every month and its total was hidden, though none broke the limits. So was every area, by
   area and zone. Cells that can't have catches count as sensitive, and the days close all the same.
6. **Two crossed fields of 100 choices still run out of memory,** as README.md says. With 60,000 catches,
   and after a table by area for each field, it took 198 s to get 500. The year's late catches were
   then refused until the officer deleted the table.
7. **A catch with a mistyped year is accepted.** One dated 0026-01-10 got 201, and misses 2026's tables.

The first review's gap 3 (narrow bounds) was seen again. Its gap 4 didn't show in the one log that was
tried, and its gap 5 wasn't tried.
