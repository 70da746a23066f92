# Reviews

## 2027-01-06: independent review

Tried on the built server: odd dates, weights, names and field values; other people's ids, cursors
and idempotency keys; restarts with a diver's name as the officer's; tables of 500 areas by 120 months
with 300 divers, published while others wrote; and each gap that README.md and NOTES.md named. The
claims were read against README.md. Below, `min_divers` is 3 and `max_share_percent` is 60.

### Bugs, both fixed
1. **A diver could work out a rival's hidden catch exactly.** In a table of three areas by three
   months, only Ann fished A in January (47.5 kg), only Bo fished B in February (12 kg), and three
   others fished every other cell. Bo shouldn't be able to get Ann's catch by subtraction. But just
   those cells' rectangle was hidden, so February gave him 162 - 90 - 12 = 60 for A, and A's row gave
   197.5 - 90 - 60 = 47.5. Of 160 drawn tables, 18 had such a leak, and none of them does now.
2. **A refused publish closed its period.** Publishing a second table under a used `Idempotency-Key`
   should either work or do nothing. It got 409 `key_reused`, left the table `closing`, and divers'
   catches in that period were refused.

### Gaps for the owner to decide, worst first
Each was seen in the program as it is now. The spec rules none of them out. The question numbers are
those that NOTES.md had then. The owner has since had 1 and the first half of 7 mended.
1. **Two tables (NOTES.md, question 2).** Tables that ended on 27 and 28 February were both shown
   whole, and differed by exactly Ann's 77.7 kg, in her area. The service could refuse a table whose
   period overlaps a published one's, but the officer would then get one view of each period.
2. **A diver's own large catch (question 4).** A cell of 900 kg (Ann), 5 and 5 was hidden. When one of
   the others logged 900 kg more, true or not, it showed 1,810, which gives him Ann's to about 1%. A
   limit on the two largest shares together would hide it.
3. **Narrow bounds (question 4).** Ann's lone 500 kg was covered by cells of 360, 360 and 3 kg, so the
   totals showed that it was at least 497. Requiring a margin either way would hide heavier cells.
4. **The pattern of hidden cells (question 3).** Three divers fished four areas from January to March,
   and Ann alone fished one area in April. Her area was the only row with two cells shown, and the
   others had one. That marks the place, but not the weight.
5. **A sum across several lines (question 5)** can be mostly one diver's, as in README.md's example.
6. **Empty lines cost a lot (question 3).** With nobody fishing in April, 8 of the 12 safe cells of
   that table were hidden. One catch without a species hid all 8 cells of a table by species. Showing
   zeros would save most of those, but would show where nobody fishes.
7. **Accounts (question 6).** A second officer can't revoke the first. Names that look alike, such as
   "ann" with a Cyrillic "a", can both join, and the officer admits people by name alone.
