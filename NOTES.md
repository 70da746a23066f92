# Notes

## Open questions
1. Should one grouping against another be refused too? A cell whose two groups share no area can't have
   catches, so it's hidden, and can cost the others as area by zone did. For now it's allowed, since
   groupings that cross, such as zones and depths, make a useful table.

## Rules that must always hold
1. A weight is never shown if too few divers caught it, or if one diver caught too much of it. That
   goes for totals too.
2. No row or column with a visible total has exactly one hidden cell.
3. Subtracting what's shown from a total never gives away a hidden catch. No mix of a table's shown
   weights adds up to one hidden cell that has catches, or to catches that are all one diver's. Nor can
   a diver use their own log to get a cell that breaks the limits or, if `min_divers` is at least 3,
   catches that are all one other diver's.
4. Every weight that's shown is the exact sum of its catches as they stood when its table was
   published, with the late ones unless it has `"count_late": false`. A published table's figures never
   change.
5. Nobody else can read or change my log, not even the officer.
6. Only members whom the officer has admitted see tables or add to them.
7. One officer always remains.
8. No mix of the weights of all the tables ever published, even deleted ones, gives catches that are
   all one diver's, or a cell with catches that any of them hid for breaking its limits. Nor does a
   diver's own log get them such a cell or, from tables whose `min_divers` is at least 3, catches that
   are all one other diver's. A new table is excused what earlier ones gave that rival already. That
   takes in rate tables and ordinary ones together, and tables with and without a late catch, though
   they count different catches.
9. Every effort that's shown is the exact sum in the same way, and every rate comes from the weight and
   the effort of the very same catches. The three are shown together or not at all.
10. Rules 1 to 3 protect efforts as they do weights. A cell breaks a rate table's limits if one diver
    has too much of either, and a line's hidden cells must meet both between them.
11. Rule 8 also holds for the efforts of all the rate tables on one field. Only earlier efforts excuse
    a new table there, and never a weight that was given away.
12. A closed day keeps its limits: no table closes it again with another `min_divers` or
    `max_share_percent`. Where an earlier version left several pairs on a day, any of those will do.
13. An officer adds no catch on a closed day. Those that an earlier version took stay, and count.
14. A publish answers within three minutes. If it's refused, it shows nothing, and its table is left
    `planned`, so that the days that only it closed are open. Only a crash, a shutdown or a failing disk
    leaves a table `closing`.

## Other rules
- A table can't be edited. `min_divers` is at least 2. A diver whose share is exactly
  `max_share_percent` isn't dominant, so 100 turns that limit off.
- A publish is checked for `period_not_over`, then `limits_differ`, and then `too_much_overlap`. A table
  that's already `closing` has passed those, and isn't checked again.
- A publish gets `too_much_work` after 165 seconds or 1 GiB, or if the server has too many long reads
  waiting. So it depends on the logs, the machine and what else it's doing, and may be tried again.
- If several requests publish one table, and one gives up, the others close its days again and start
  afresh. One that gives up after another has published the table gets 200.
- A table that overlaps earlier ones hides all that it would alone, and then more. It keeps its totals
  first, and then its heaviest cells.
- A rate table counts only catches whose value for its field is over 0 and at most 100,000. The rest
  add no weight, diver or "(not given)" line, but their days close too. An `effort` of null is as if
  it were left out.
- A cell that breaks any table's limits is kept from later tables of every kind. So an ordinary table
  keeps back the weight of one that broke them only by its effort. And a rate table keeps back the
  effort of one that another kind of table hid, if it counts all of that cell's catches.
- The limit on overlap doesn't depend on which axes are slow. 30 seconds for each publish is promised
  only where README.md says so.
- With `"late": true`, a diver can add a catch on a closed day, unless a table that covers the day is
  `closing`. It's checked like any other, and can't be corrected or deleted. Only such a catch has
  `late` in replies. `late` does nothing on an open day or in a correction, and can't be null.
- A late catch counts in just the tables that are published after it, whenever they were planned. Rule
  8 still applies, so those hide whatever would give it away beside the earlier ones, even a total.
  That may mark its place.
- In a table with `"count_late": false`, a late catch adds no weight, effort, diver or "(not given)"
  line. `count_late` can't be null, and replies have it only if it's false.
- Whether a hidden cell broke its table's limits depends only on the catches that the table counted.
  So it's still kept from later tables once late catches have filled it.
- Nothing says why a cell is hidden, how many divers a cell has, or how many catches a table left out.
- The officer may keep a log on open days. Starting the server with a new `OFFICER_NAME` adds
  another officer, and a name that has been used adds nobody.
- An officer can revoke another, who is then like any revoked diver, and a diver if admitted again.
  Revoking oneself, or admitting an officer, gets 409 `is_officer`.
- Revoking a diver keeps their catches in the tables, and they can still read their own log. Accounts
  can't be deleted. A lost password can't be got back, and one who joins again counts as two divers.
- A catch is over 0 and at most 100,000 kg, to the gram. Its date has begun somewhere on Earth.
- A period includes both of its days, spans at most 120 months, and can be published once its last
  day has ended everywhere, at 12:00 UTC the next day.
- Deleting a published table only takes it out of view. It still counts for the quota, its days stay
  closed and its grouping stays in use. Deleting a planned or closing table removes it.
- Areas, fields and choices are never removed, and a field keeps its type. Making a field required,
  or giving a number field a `min` or a `max`, applies to catches that are added or corrected from then
  on. Those already logged stay, and count as before.
- A field's `min` and `max` are both allowed values, and may be equal. A `PUT` that leaves one out, or
  sends null, removes it.
- A grouping can't be edited, or deleted while a table uses it. Each area is in at most one group.
- Only a choice field can be an axis, and a table's two axes differ. Area can't be planned against a
  grouping, nor month against year unless the period is within one calendar year. Such a table that an
  earlier version planned can still be published.
- A table has a line for every area, group, choice, month or year, fished or not. Areas that a grouping
  leaves out go under "(other areas)". Catches without the field go under "(not given)", if any exist.
- Names of fields and groupings are 1 to 40 of a-z, 0-9, _ and -. Those of areas, groups and choices
  are 1 to 60 characters, can't begin with "(", and are compared exactly.
- Quotas: 500 areas, 50 fields, 100 choices in a field, 100 groupings of 100 groups, 1,000 tables and
  50,000 catches for each diver. A text value has at most 500 characters, and a number 6 decimals.
