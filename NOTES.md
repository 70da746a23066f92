# Notes

## Rules that must always hold
A *figure* is a weight, or an effort in a rate table. A cell *breaks the limits* if too few divers
fished it, or if one diver has too much of its weight or, in a rate table, of its effort. A *mix* adds
and subtracts figures that are shown: either weights, or efforts on one field.

1. A cell or a total that breaks the limits is never shown.
2. No row or column with a visible total has exactly one hidden cell. If it has several, they meet the
   limits between them.
3. No mix within one table gives a hidden cell that has catches, or catches that are all one diver's.
   Nor does a diver's own log get them a cell that breaks the limits or, if `min_divers` is at least
   3, catches that are all one other diver's.
4. No mix of all the tables ever published, even deleted ones, gives catches that are all one diver's,
   or a cell with catches that any of them hid for breaking its limits. Nor does a diver's own log get
   them such a cell or, from tables whose `min_divers` is at least 3, catches that are all one other
   diver's. That takes in rate tables and ordinary ones together, and tables with and without a late
   catch. A new table is excused what earlier ones gave that rival already, but a weight that was
   given away never excuses an effort.
5. Every figure that's shown is the exact sum of its catches as they stood when its table was
   published, with the late ones unless it has `"count_late": false`. A rate comes from the weight and
   the effort of the very same catches, and the three are shown together or not at all. Once they're
   published, they never change.
6. Nobody else can read or change my log through the service, not even the officer.
7. Only members whom the officer has admitted see tables or add to them.
8. One officer always remains.
9. A closed day keeps its limits: no table closes it again with another `min_divers` or
   `max_share_percent`. Where an earlier version left several pairs on a day, any of those will do.
10. An officer adds no catch on a closed day. Those that an earlier version took stay, and count.
11. A publish answers within three minutes. If it's refused, it shows nothing, and its table is left
    `planned`, so that the days that only it closed are open. Only a crash, a shutdown or a failing disk
    leaves a table `closing`.

## Other rules
These are the ones that neither SPEC.md nor README.md gives.

### Accounts
- Starting the server with a new `OFFICER_NAME` adds another officer, and a name that has been used
  adds nobody. An officer may keep a log on open days.
- An officer who is revoked is like any revoked diver, and is a diver if admitted again. Revoking
  oneself, or admitting an officer, gets 409 `is_officer`.
- A revoked diver's catches stay in the tables, and they can still read their own log. Accounts can't
  be deleted.

### Areas, fields and groupings
- Names of fields and groupings are 1 to 40 of a-z, 0-9, _ and -. Those of areas, groups and choices
  are 1 to 60 characters, can't begin with "(", and are compared exactly.
- A field keeps its type. Its `min` and `max` are both allowed values, and may be equal. A null for
  either in a `PUT` removes it.
- Making a field required, or giving it a range, applies to corrections as well as to new catches.
- A grouping can't be edited, and each area is in at most one of its groups.
- The quotas are 500 areas, 50 fields, 100 choices in a field, 100 groupings of 100 groups, 1,000 tables
  and 50,000 catches for each diver.

### Catches
- A catch is over 0 and at most 100,000 kg, to the gram. Its date has begun somewhere on Earth. A text
  value has at most 500 characters, and a number 6 decimals.
- A page of a log has 50 catches, unless its `limit` asks for 1 to 200.
- A late catch is checked like any other, and only such a catch has `late` in replies. `late` does
  nothing in a correction, and can't be null.

### Planning a table
- A table can't be edited. `min_divers` is at least 2. A diver whose share is exactly
  `max_share_percent` isn't dominant, so 100 turns that limit off.
- A period includes both of its days, and spans at most 120 months.
- Only a choice field can be an axis. A table that an earlier version planned on axes that are now
  refused can still be published.
- An `effort` of null is as if it were left out, but `count_late` can't be null.
- A deleted table that was published still counts for the quota, and keeps its grouping in use.
  Deleting a planned or closing table removes it.

### Publishing a table
- A period's last day has ended everywhere at 12:00 UTC the next day.
- A publish is checked for `period_not_over`, then `limits_differ`, and then `too_much_overlap`. A table
  that's already `closing` has passed those, and isn't checked again.
- A publish also gets `too_much_work` if the server has too many long reads waiting.
- If several requests publish one table, and one gives up, the others close its days again and start
  afresh. One that gives up after another has published the table gets 200.

### What a table shows
- A table has a line for every area, group, choice, month or year, fished or not. Areas that a grouping
  leaves out go under "(other areas)". Catches without the field go under "(not given)", if any exist.
- A catch that a table leaves out, for its effort or for being late, adds no weight, effort, diver or
  "(not given)" line. Its day closes all the same.
- A late catch counts in the tables that are published after it, even those that were planned before.
- A table that overlaps earlier ones hides all that it would alone, and then more. It keeps its totals
  first, and then its heaviest cells.
- A cell that breaks any table's limits is kept from later tables of every kind. So an ordinary table
  keeps back the weight of one that broke them only by its effort. And a rate table keeps back the
  effort of one that another kind of table hid, if it counts all of that cell's catches.
- Whether a hidden cell broke its table's limits depends only on the catches that the table counted.
  So once late catches have filled it, its old weight is still kept from later tables. Its new weight,
  with the late catches, may be shown.
- Nothing says why a cell is hidden, how many divers a cell has, or how many catches a rate table left
  out.
