# Confidential Catch Tables

An HTTP service where abalone divers pool their logbooks without giving away their spots. The
association's officer defines areas, groupings, log fields and two-way tables. Divers log their
catches. When the officer publishes a table, the service hides each cell that has too few divers or
a dominant one, and then hides more, so that the totals don't reveal them. A rate table
also shows effort, such as hours, and the catch for each unit of it.

A new table also hides whatever would give a catch away beside the tables published before it. See
"Where the protection stops" below, and NOTES.md for the decisions that the spec left open.

## Running it

    stet build
    OFFICER_NAME=officer OFFICER_PASSWORD='choose a long one' tmp/main

It listens on 127.0.0.1:8080 (`HOST`, `PORT`) and keeps its data, unencrypted, in data/ (`DATA`). The
officer's account is made on the first start. In another shell:

```sh
call() { curl -s -X "$2" "127.0.0.1:8080$3" -H "Authorization: Bearer $1" --json "${4:-{\}}"; echo; }
enter() { curl -s "127.0.0.1:8080/$1" --json "{\"name\": \"$2\", \"password\": \"choose a long one\"}"; }
pick() { sed "s/.*\"$1\":\"\([^\"]*\)\".*/\1/"; }

officer=$(enter login officer | pick token)
for area in 13A 13B 14A; do call $officer POST /areas "{\"name\": \"$area\"}"; done
call $officer POST /fields '{"name": "species", "type": "choice", "choices": ["blacklip", "greenlip"]}'

log() { call $1 POST /catches "{\"date\": \"2026-11-05\", \"area\": \"$2\", \"kg\": $3, \"fields\": {\"species\": \"$4\"}}"; }
for name in ann bo cy; do
  joined=$(enter join $name)
  call $officer PUT /members/$(echo "$joined" | pick id)/admission
  diver=$(echo "$joined" | pick token)
  log $diver 13A 40 blacklip; log $diver 13A 25 greenlip
  log $diver 13B 10 blacklip; log $diver 13B 12 greenlip
  log $diver 14A 30 blacklip
done
log $diver 14A 18.5 greenlip  # Only Cy knows this spot.

table=$(call $officer POST /tables '{"title": "November", "from": "2026-11-01", "to": "2026-11-30",
  "rows": "area", "columns": {"field": "species"}, "min_divers": 3, "max_share_percent": 60}' | pick id)
call $officer POST /tables/$table/publish
call $diver GET /tables/$table
```

The last reply has these `figures`, where null is a hidden weight:

```json
{"columns": ["blacklip", "greenlip"],
 "rows": [{"name": "13A", "kg": [120.000, 75.000], "total_kg": 195.000},
          {"name": "13B", "kg": [null, null], "total_kg": 66.000},
          {"name": "14A", "kg": [null, null], "total_kg": 108.500}],
 "column_totals_kg": [240.000, 129.500], "total_kg": 369.500}
```

## Rate tables

A table whose `effort` names a number field shows an effort and a rate beside each weight.

**Make the field required, with a range, before the season.** Nobody can look for a slip such as 600
for 6 in the logs, a published rate is final, and neither rule applies to catches already logged.
Catches without hours also cost a lot of cells once an ordinary table covers the same days, since the
difference between the two tables would give those catches away.

```sh
call $officer POST /fields '{"name": "hours", "type": "number", "required": true, "min": 0.25, "max": 12}'

dive() { call $1 POST /catches "{\"date\": \"2026-12-05\", \"area\": \"$2\", \"kg\": $3, \"fields\": {\"hours\": $4}}"; }
for name in ann bo cy; do
  diver=$(enter login $name | pick token)
  dive $diver 13A 20 3; dive $diver 13B 10 2; dive $diver 14A 30 1
done
dive $diver 14A 5 4  # Cy now has most of the hours here.

table=$(call $officer POST /tables '{"title": "December", "from": "2026-12-01", "to": "2026-12-31",
  "rows": "area", "columns": "month", "min_divers": 3, "max_share_percent": 60, "effort": "hours"}' | pick id)
call $officer POST /tables/$table/publish
```

```json
{"columns": ["2026-12"],
 "rows": [{"name": "13A", "kg": [60.000], "effort": [9.000000], "rate": [6.667],
           "total_kg": 60.000, "total_effort": 9.000000, "total_rate": 6.667},
          {"name": "13B", "kg": [null], "effort": [null], "rate": [null],
           "total_kg": null, "total_effort": null, "total_rate": null},
          {"name": "14A", "kg": [null], "effort": [null], "rate": [null],
           "total_kg": null, "total_effort": null, "total_rate": null}],
 "column_totals_kg": [185.000], "column_totals_effort": [22.000000], "column_totals_rate": [8.409],
 "total_kg": 185.000, "total_effort": 22.000000, "total_rate": 8.409}
```

It counts only catches whose effort is over 0 and at most 100,000, even in its weights. A rate is the
weight divided by the effort, to three decimals, with halves rounded up. The three are hidden together,
and a cell breaks the limits if one diver has too much of either its weight or its effort.

## Routes

| Who | Route | Body |
|-|-|-|
| Anyone | `POST /join`, `POST /login` | `name`, `password`. The reply has a bearer `token` |
| | `GET /healthz` | |
| Signed in | `POST /logout`, `POST /password` | `password`, `new_password` for the second |
| | `GET /catches`, `GET /catches/:id` | Their own, last entered first. Takes `?limit=`, and the reply's `next` as `?from=` |
| Diver | `POST /catches`, `PUT /catches/:id`, `DELETE /catches/:id` | `date`, `area`, `kg`, `fields`, and `late` to add one on a closed day |
| | `GET /areas`, `/fields`, `/groupings`, `/tables`, `/tables/:id` | |
| Officer | `GET /members` | Role 0 has only joined, 1 is a diver and 2 is an officer. Takes `?from=` |
| | `PUT` or `DELETE /members/:id/admission` | `DELETE` also takes another officer's role away |
| | `POST /areas` | `name` |
| | `POST /fields` | `name`, `type` (`choice`, `number` or `text`), `choices`, `required`, and a number's `min` and `max` |
| | `PUT /fields/:name` | `choices`, `required`, `min`, `max`. Leaving out `min` or `max` removes it |
| | `POST /groupings`, `DELETE /groupings/:name` | `name`, and `groups`, each with a `name` and `areas` |
| | `POST /tables`, `DELETE /tables/:id` | As above, where `effort` and `count_late` are optional. An axis is `"area"`, `"month"`, `"year"`, `{"grouping": name}` or `{"field": name}` |
| | `POST /tables/:id/publish` | |

A table's axes have to differ. Area against a grouping gets 400 with `field` set to `columns`, either way
round, and so does month against year unless the period is within one calendar year. Most of their
cells could never have catches, and hiding those would hide every area or month.

A table's `status` is `planned`, then `closing`, then `published`. If a crash leaves it `closing`,
publish it again. A refusal looks like `{"error": "period_closed", "message": "…"}`, and a write may
carry an `Idempotency-Key`. Publishing ignores the key, since it's always safe to repeat.

## Publishing

Tables aren't live, since a rival would see each catch land in its cell. The officer publishes one
once its period is over.

- **You needn't wait for every logbook, but a late one can cost later tables some cells.** See "Late
  logbooks" below.
- **Once a table is published, its days are closed for good,** to all but late catches. Deleting the table only takes
  it out of view, since members may have read it, and later tables still allow for it.
- **Publish the table that you want most first.** Earlier figures never change, so the first table
  keeps the most. In drawn seasons, one by area that followed one by zone typically kept 85% of the
  weights that it would have alone. It can be much less if a zone has just one well-fished area.
- **A day keeps the limits of its first table, so no table can span a change of limits.** If January
  has a share limit of 60 and February one of 70, no table can ever cover both. A publish gets 409
  `limits_differ` if it shares a day with a closing, published or deleted table that has another
  `min_divers` or `max_share_percent`. Its table stays planned. That goes for rate tables too.
- **Choose a `min_divers` of 3 or more.** With 2, either diver in a cell can get the other's catch.

Tables are linked if they share a day, or are both linked to a third. **Linked tables may have 200,000
cells between them, and each counts as at least 2,000.** A publish that would go over that gets 409
`too_much_overlap`, and its table stays planned. Closing, deleted and rate tables count. A table's
cells are (rows + 1) × (columns + 1), with today's areas and choices, and always with a line for
"(other areas)" or "(not given)". So over one year, any 19 tables of up to 100 areas fit.

These were the slowest publishes, with 50 divers and evenly drawn catches. The scripts in slow/ have
each run's axes. **Each publish is promised within 30 seconds for these runs alone,** and not for the
three that are marked.

| Linked tables | Catches | Time |
|-|-|-|
| 12 monthly and 6 yearly, of 100 areas, with two fields of 4 choices | 20,000 | 1 s |
| The same, if every second one is a rate table | 20,000 | 3 s |
| 12 monthly and 6 yearly, with three fields of 16 choices | 20,000 | 16 s |
| The same, with fewer catches (not promised) | 10,000 | 20 s |
| The same, with still fewer (not promised) | 5,000 | 15 s |
| 12 monthly and 6 yearly, with four fields of 12 choices | 5,000 | 6 s |
| 12 monthly and 5 yearly, with one field of 100 choices | 60,000 | 11 s |
| The same, with 25 late catches after each (not promised) | 60,000 | 24 s |
| 80 of most of a year, each a day shorter | 20,000 | 5 s |
| One by zone and three of 500 areas, by 120 months | 150,000 | 6 s |
| The same, if every second one is a rate table | 150,000 | 12 s |
| 12 monthly and 6 yearly, with two fields of 4 choices, and 25 late catches after each | 20,000 | 9 s |
| The same, with two fields of 16 choices, on either of two sets of axes | 5,000 | 13 s |

Crossing several long fields can be much slower, and so can sparse logs with many fields. With seven
fields of 8 choices and 5,000 catches, the last of 18 tables took 26 s in one draw, and was too much
work in others.

**Every publish answers within three minutes.** If its table can't be checked in 165 seconds and 1 GiB,
it gets 409 `too_much_work`, as two crossed fields of 100 choices do with 60,000 catches. The table then
shows nothing and is planned again, and the days that only it closed are open. Unlike the other
refusals, this one depends on the logs, and on how busy the server is. Each publish has its own 1 GiB,
so set `STET_MEMORY` to the bytes that the machine can spare, if nothing else limits the server.

## Late logbooks

A catch on a closed day gets 409 `period_closed`, which catches a mistyped date. If the date is right,
the diver sends it again with `"late": true`:

```sh
call $diver POST /catches '{"date": "2026-12-20", "area": "13A", "kg": 10, "fields": {"hours": 2}, "late": true}'
```

Replies then have `"late": true` for that catch. **It's final,** so check it first. Published tables
stay as they are, and later ones count it. While a table that covers the day is `closing`, it gets
409 too, and can be sent again afterwards. On an open day, `late` makes no difference. An officer's
catch on a closed day always gets 409, since they could publish after each one and watch what's hidden.

A later table, less an earlier one, would leave just the late catches. So the later one hides each
figure that would give away one diver's or, if `min_divers` is 3 or more, two divers'. If Bo alone is
late with a catch in A in January, a year's table that follows January's hides that cell, and can lose
the totals for A, January and the year too. Once three divers are late in that cell, it can show them
all. **So it's still worth a short wait for a diver who fished in many places.** Late catches don't
bring back a cell that was hidden for its limits, where the totals would say how much was added.

**Plan a table with `"count_late": false` when late catches would cost it too much,** as when one or two
divers are late in many cells, which can blank a whole table. It leaves out every late catch, and
nothing says how many there were. Replies about it repeat `"count_late": false`. It works best if no
table of those days has shown a late catch yet. Otherwise the two would differ by the late catches, so
it hides the figures that would give those away, just as a table that counts them would after it.

## What's proved

The proofs trust the library's sign-in and store, and say nothing of a call that never finishes. They
cover the code that works out an answer. Reading a request, storing a catch just as it was sent, saving
a table's limits and figures, and writing JSON are only tested.

**One table's figures,** for any catches, and whatever it also hides because of earlier tables:
- Each catch that a table counts has its logged weight, and goes under its own area, group, month, year
  or choice. In a rate table it has its logged effort too, which is over 0 and at most 100,000. Each
  account counts as exactly one diver. A table with `"count_late": false` counts no late catch. That
  a table counts all the right catches, once each, is only tested.
- Every weight that's shown, totals included, is the exact sum of those catches.
- Every weight that's shown meets the limits: it comes from at least `min_divers` divers, and none of
  them has more than `max_share_percent` of it or, in a rate table, of its effort.
- A rate table shows an effort just where it shows a weight, and it's the exact sum for the same catches.
- A reply puts each saved weight and effort under its own headings. Each rate is that weight divided by
  that effort, correctly rounded. An ordinary table has no efforts or rates.

**Subtracting within one table.** These three are checked on every publish, and more is hidden until
the checks pass. What's proved is that a table which passes keeps them, for efforts as well as weights.
- No row or column with a visible total has exactly one hidden cell. If it has several, their sum,
  which anyone can get by subtraction, meets the limits.
- However a rival adds and subtracts the shown weights, even knowing who fished where, the result is
  never a hidden cell or total that has catches, and never catches that are all one diver's.
- A diver who subtracts their own catches too never gets the others' weight in a cell that breaks
  the limits. If `min_divers` is 3 or more, they never get catches that are all one other diver's.

**Comparing several tables is only tested.** So is keeping a late catch secret from someone who has
the tables from before and after it. A table that hid everything would meet all the rules above, so
that tables show anything is only tested too.

**On every route:**
- A stored catch is read only for its own diver, to index it by date, or to publish a table.
- Nobody adds to, changes or removes from another diver's log.
- A published table's definition and figures are never changed or forgotten, even if it's deleted.
- A day is closed if a closing, published or deleted table covers it. No catch on a closed day is changed
  or removed, and none is moved onto one.
- A catch that's added on a closed day is stored as late. No catch is added on a day while a table that
  covers it is `closing`. An officer adds none on a closed day.
- No table closes a day that's already closed, unless a table with the very same limits covers it.
- No area, field or choice is removed, nor a grouping that a table uses.

**When a diver sends a catch:**
- The check on a new or corrected catch passes no number that's outside its field's range. That both
  routes use the check, and that it allows both ends of the range, is only tested.
- A catch is added on a closed day only if it was sent as late. The reply to adding a catch has `late`
  just when its day was closed. That a late catch is accepted, and still has `late` when it's read
  back, is only tested.

**Another diver's log makes no difference to your reply or refusal** when you add, read, correct or
delete a catch, or read tables, except through figures that have been published. The proof leaves out
timing, a new catch's id and the refusal for a full log, and trusts each route to pass on who is really
calling. For `GET /catches` and the other routes, this is only tested.

## Where the protection stops

All that this says of weights and catches goes for efforts too.

- **A sum across several rows and columns, or several tables, isn't held to the two limits.** It can
  be nearly all one diver's, or have just three divers when `min_divers` is higher. Here no diver may
  have over 60%.
  What's hidden in A and B (16 + 4), less what's hidden in the first two months (4 + 4), is the 12 kg
  from A in March and April, of which one diver took 8.

  | | Jan | Feb | Mar | Apr | Total |
  |-|-|-|-|-|-|
  | A | x | x | x | x | 16 |
  | B | x | x | 3 | 3 | 10 |
  | C | 3 | 3 | x | x | 10 |
  | D | 3 | 3 | x | x | 10 |
  | Total | 10 | 10 | 13 | 13 | 46 |

- **Nor is the sum of late catches,** which two tables can give once three divers have some in it.
- **Another table may give away a cell that's hidden only as cover,** since that one meets the limits.
  And stricter limits can't take back what an earlier table showed.
- **A table whose `min_divers` is 2 can give a diver another's catches,** alone or with other tables.
- **Totals put bounds on hidden cells,** since no weight is negative, and those can be narrow. A
  field's range can narrow those on efforts, and so can knowing a usual rate or length of dive.
- **Efforts on different fields aren't compared.** If two fields measure the same thing, such as hours
  and minutes, rate tables on both can give it away, so use one.
- **What's left once a diver subtracts their own catch can be nearly all one rival's,** even in a cell
  that's shown. Two divers who pool their logs may get a third's catch exactly, and so may an
  officer who admits made-up divers.
- **Which cells are hidden can show where somebody fished.** In a month that only one diver fished,
  their area may have fewer hidden cells than the rest. A "(not given)" line shows that somebody left
  the field out. A cell that one table shows and a later one hides can mark a late catch, and members
  may know who was away.
- **An officer who publishes many tables on purpose may still narrow a catch down.** Whether a figure is
  hidden says which side of the share limit its largest diver is on. The limits can't change, but the
  officer chooses each table's days and groups, and can log catches on days that are still open.
- **A table keeps the figures that it was published with.** Those from an earlier version may give
  a diver's catches away, alone or together. One that such a version deleted is forgotten.

## What's only tested, or checked at run time

Tested:
- That no mix of several tables breaks the rules about subtraction, against rivals who solve all the
  served weights exactly, and the efforts on each field. It draws logs, axes, periods, limits and
  kinds of table, with or without `count_late`, and with late catches, deletions, restarts and new
  headings in between. Also that each weight that's withheld for an earlier table is one that such a
  rival could have used. The service's own check counts modulo a prime of 61 bits, with some random
  factors, so it could miss a mix if that prime happened to divide one of its determinants.
- That two publishes at once allow for each other, even with crashes or a failing disk.
- That a refused publish leaves its table planned, and that figures from before its days were opened
  again are never saved.
- That a table which keeps to its days' limits is accepted, and which pairs of axes are refused.
- The limit on overlap, and that a year of 18 tables is published in time on the built server, with
  and without rate tables and late catches.
- The other times above, and the three minutes, by slow/sparse.stet, slow/times.stet and
  slow/too_much_work.stet. Each takes minutes, so the gate leaves them out. To run one:

      stet build && stet build slow/times.stet -o tmp/times
      bin=$PWD/tmp; cd "$(mktemp -d)" && PROGRAM=$bin/main PORT=8099 URL=http://127.0.0.1:8099 $bin/times

- Admitting and revoking, by several officers and across restarts, against a plain model.
- The whole way from logging, correcting and deleting catches to the JSON that's served, against a
  plain model. It draws logs, groupings, periods and limits, for every pair of axes that's allowed.
  That covers picking a period's catches, late ones included, leaving out those with no effort, which
  headings a table has, and saving its limits and figures.
- That hiding always finishes, and doesn't hide everything. A table with nothing sensitive is shown
  whole, but empty cells count as sensitive, so an unfished area or month can cost two more lines.
- That a table adds up to the logs when publishing races with divers, crashes or a failing disk,
  and that the next table knows which late catches it counted.
- Who may call each route. Also that other people's replies are the same with or without a catch
  that's in no shown total and adds no heading, and when the weights of a diver's hidden catches
  differ but the totals don't.
- The largest table, of 500 areas by 120 months, on the built server, and as a rate table too. The
  time to publish it grows with the number of divers. By hand, with 300 divers and up to 200,000
  catches, it took 2 to 5 s.

Checked on every change: only an officer edits definitions or lowers a role, and never their own,
only admitted divers edit logs, a table's status only moves forward or from `closing` back to
`planned`, its definition stays the same, and the quotas hold.
