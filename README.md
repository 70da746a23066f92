# Confidential Catch Tables

This is an HTTP service that lets abalone divers pool their logbooks without giving away their spots.
Divers log their catches, and nobody else can read those through the service. The association's officer
plans two-way tables, such as area by month, and publishes each one to the members once its period is
over. Tables aren't live, since a rival would see each catch land in its cell.

A table has two limits: the fewest divers that a cell may have, and the largest share of it that one
diver may have. The service hides each cell that breaks them. It then hides more, so that neither the
totals nor the tables published before it give those cells away. Read "Where the protection stops"
before you promise divers anything.

## Publishing your first table

Build the server and start it. The officer's account is made on the first start.

    stet build
    OFFICER_NAME=officer OFFICER_PASSWORD='choose a long one' tmp/main

It listens on 127.0.0.1:8080 and keeps its data in data/, unless you set `HOST`, `PORT` or `DATA`. Run
this in another shell. It adds three areas and a field, admits three divers, logs their catches and
publishes a table.

```sh
call() { curl -s -X "$2" "127.0.0.1:8080$3" -H "Authorization: Bearer $1" --json "${4:-{\}}"; echo; }
enter() { curl -s "127.0.0.1:8080/$1" --json "{\"name\": \"$2\", \"password\": \"choose a long one\"}"; }
pick() { sed "s/.*\"$1\":\"\([^\"]*\)\".*/\1/"; }

officer=$(enter login officer | pick token)
for area in 13A 13B 14A; do call $officer POST /areas "{\"name\": \"$area\"}"; done
call $officer POST /fields '{"name": "species", "type": "choice", "choices": ["blacklip", "greenlip"]}'

log() { call $1 POST /catches "{\"date\": \"2026-11-05\", \"area\": \"$2\", \"kg\": $3, \"fields\": {\"species\": \"$4\"}}"; }
for name in ann bo cy; do
  joined=$(enter join $name)
  call $officer PUT /members/$(echo "$joined" | pick id)/admission
  diver=$(echo "$joined" | pick token)
  log $diver 13A 40 blacklip; log $diver 13A 25 greenlip
  log $diver 13B 10 blacklip; log $diver 13B 12 greenlip
  log $diver 14A 30 blacklip
done
log $diver 14A 18.5 greenlip  # Only Cy knows this spot.

table=$(call $officer POST /tables '{"title": "November", "from": "2026-11-01", "to": "2026-11-30",
  "rows": "area", "columns": {"field": "species"}, "min_divers": 3, "max_share_percent": 60}' | pick id)
call $officer POST /tables/$table/publish
call $diver GET /tables/$table
```

The last reply has these `figures`, where null is a hidden weight. Cy's greenlip in 14A is hidden
because nobody else fished it, and three more cells are hidden so that it can't be subtracted.

```json
{"columns": ["blacklip", "greenlip"],
 "rows": [{"name": "13A", "kg": [120.000, 75.000], "total_kg": 195.000},
          {"name": "13B", "kg": [null, null], "total_kg": 66.000},
          {"name": "14A", "kg": [null, null], "total_kg": 108.500}],
 "column_totals_kg": [240.000, 129.500], "total_kg": 369.500}
```

## Before you publish a real one

- **Check the period, since its days are closed for good.** No catch on them can be corrected or
  deleted, and only late ones can be added. A mistyped period stays closed too. Deleting the table only
  takes it out of view, since members may have read it, and later tables still allow for it.
- **Choose a `min_divers` of 3 or more.** With 2, either diver in a cell can get the other's catch.
- **Choose limits that you can keep, since a day keeps those of its first table.** If January has a
  share limit of 60 and February one of 70, no table of any kind can ever cover both.
- **Publish the table that you want most first.** Earlier figures never change, so the first table
  keeps the most. In drawn seasons, one by area that followed one by zone typically kept 85% of the
  weights that it would have alone. It can be much less if a zone has just one well-fished area.
- **Avoid empty cells.** They count as sensitive, so an unfished area or month can cost two more lines.
  One grouping against another is allowed, but can hide every cell if one lies within the other.
- **Plan how many tables you'll need.** The limit on overlap ends a rolling series, such as one of the
  last twelve months, at 100 tables at most, and deleting tables frees nothing.
- **You needn't wait for every logbook, but a late one can cost later tables some cells.** It's still
  worth a short wait for a diver who fished in many places.

## Rate tables

A table whose `effort` names a number field, such as hours, shows an effort and a rate beside each
weight. This carries on from the first example.

```sh
call $officer POST /fields '{"name": "hours", "type": "number", "required": true, "min": 0.25, "max": 12}'

dive() { call $1 POST /catches "{\"date\": \"2026-12-05\", \"area\": \"$2\", \"kg\": $3, \"fields\": {\"hours\": $4}}"; }
for name in ann bo cy; do
  diver=$(enter login $name | pick token)
  dive $diver 13A 20 3; dive $diver 13B 10 2; dive $diver 14A 30 1
done
dive $diver 14A 5 4  # Cy now has most of the hours here.

table=$(call $officer POST /tables '{"title": "December", "from": "2026-12-01", "to": "2026-12-31",
  "rows": "area", "columns": "month", "min_divers": 3, "max_share_percent": 60, "effort": "hours"}' | pick id)
call $officer POST /tables/$table/publish
```

The reply has `effort` and `rate` wherever it has `kg`, as in `total_effort` and `column_totals_rate`.
For 13A it shows 60 kg in 9 hours, which is a rate of 6.667, and it hides the other two areas. A rate is
the weight divided by the effort, to three decimals, with halves rounded up. The three are hidden
together, and a cell breaks the limits if one diver has too much of either its weight or its effort.
The table counts only catches whose effort is over 0 and at most 100,000, even in its weights.

**Make the field required, with a range, before the season.** Nobody can look for a slip such as 600
for 6 in the logs, a published rate is final, and neither rule applies to catches already logged.
Catches without hours also cost a lot of cells once an ordinary table covers the same days, since the
difference between the two tables would give those catches away.

## Late logbooks

A catch on a closed day gets 409 `period_closed`, which catches some mistyped dates. A catch with a
mistyped past year is accepted if that day is open, and misses the right year's tables. If the date is
right, the diver sends the catch again with `"late": true`, and replies about it then say so too.

```sh
call $diver POST /catches '{"date": "2026-12-20", "area": "13A", "kg": 10, "fields": {"hours": 2}, "late": true}'
```

**A late catch is final, so one that's mistyped or sent twice stays for good.** Check it first, and give
it an `Idempotency-Key` if you may have to retry. While a table that covers the day is `closing`, it
gets 409 too, and can be sent again afterwards. On an open day, `late` makes no difference. An officer's
catch on a closed day always gets 409, since they could publish after each one and watch what's hidden.

Published tables stay as they are, and later ones count the late catch. The difference would be just
the late catches, so a later table hides each figure that would give away one diver's or, if
`min_divers` is 3 or more, two divers'. If Bo alone is late with a catch in A in January, a year's table
that follows January's hides that cell, and can lose the totals for A, January and the year too. Once
three divers are late in that cell, it can show them all. Late catches don't bring back a cell that was
hidden for its limits, where the totals would say how much was added.

**Plan a table with `"count_late": false` when late catches would cost it too much,** as when one or two
divers are late in many cells, which can blank a whole table. It leaves out every late catch, and
nothing says how many there were. Replies about it repeat `"count_late": false`. It works best if no
table of those days has shown a late catch yet, since otherwise it has to hide the difference too.

## Where the protection stops

All that this says of weights and catches goes for efforts too.

- **Whoever can read the data folder can read the logs,** since they aren't encrypted. Divers have to
  trust whoever runs the server or keeps its backups.
- **A diver who joins again counts as two,** so one rival in the same cell can get their catch. A lost
  password can't be got back, and nothing joins two accounts.
- **A table whose `min_divers` is 2 can give a diver another's catches,** alone or with other tables.
- **Two divers who pool their logs may get a third's catch exactly,** and so may an officer who admits
  made-up divers. What's left once one diver subtracts their own catch can be nearly all one rival's,
  even in a cell that's shown.
- **Two rivals can open a hidden cell by adding late catches to it.** The next table may then show the
  cell, and they can subtract what they added.
- **An officer who publishes many tables on purpose may still narrow a catch down.** Whether a figure is
  hidden says which side of the share limit its largest diver is on. The limits can't change, but the
  officer chooses each table's days and groups, and can log catches on days that are still open.
- **Which cells are hidden can show where somebody fished.** In a month that only one diver fished,
  their area may have fewer hidden cells than the rest. A "(not given)" line shows that somebody left
  the field out. A cell that one table shows and a later one hides can mark a late catch, and members
  may know who was away.
- **Totals put bounds on hidden cells,** since no weight is negative, and those can be narrow. A
  field's range can narrow those on efforts, and so can knowing a usual rate or length of dive.
- **A sum across several rows and columns, or several tables, isn't held to the two limits.** It can
  be nearly all one diver's, or have just three divers when `min_divers` is higher. Here no diver may
  have over 60%. What's hidden in A and B (16 + 4), less what's hidden in the first two months (4 + 4),
  is the 12 kg from A in March and April, of which one diver took 8.

  | | Jan | Feb | Mar | Apr | Total |
  |-|-|-|-|-|-|
  | A | x | x | x | x | 16 |
  | B | x | x | 3 | 3 | 10 |
  | C | 3 | 3 | x | x | 10 |
  | D | 3 | 3 | x | x | 10 |
  | Total | 10 | 10 | 13 | 13 | 46 |

- **Nor is the sum of late catches,** which two tables can give once three divers have some in it.
- **Another table may give away a cell that's hidden only as cover,** since that one meets the limits.
  And stricter limits can't take back what an earlier table showed.
- **Efforts on different fields aren't compared.** If two fields measure the same thing, such as hours
  and minutes, rate tables on both can give it away, so use one.
- **A table keeps the figures that it was published with.** Those from an earlier version may give
  a diver's catches away, alone or together. One that such a version deleted is forgotten.

## What's proved

The proofs cover the code that works out an answer. They trust the library's sign-in and store, and say
nothing of a call that never finishes.

**One table's figures are right,** for any catches, and whatever it also hides because of earlier tables.
- Each catch that a table counts has its logged weight, and goes under its own area, group, month, year
  or choice. In a rate table it has its logged effort too, which is over 0 and at most 100,000. Each
  account counts as exactly one diver. A table with `"count_late": false` counts no late catch.
- Every weight that's shown, totals included, is the exact sum of those catches. It comes from at least
  `min_divers` divers, and none of them has more than `max_share_percent` of it or, in a rate table, of
  its effort.
- A rate table shows an effort just where it shows a weight, and it's the exact sum for the same catches.
- A reply puts each saved weight and effort under its own headings. Each rate is that weight divided by
  that effort, correctly rounded. An ordinary table has no efforts or rates.

**Subtracting within one table is guarded against.** These three rules are checked on every publish, and
more is hidden until the checks pass. What's proved is that a table which passes keeps them, for efforts
as well as weights.
- No row or column with a visible total has exactly one hidden cell. If it has several, their sum,
  which anyone can get by subtraction, meets the limits.
- However a rival adds and subtracts the shown weights, even knowing who fished where, the result is
  never a hidden cell or total that has catches, and never catches that are all one diver's.
- A diver who subtracts their own catches too never gets the others' weight in a cell that breaks
  the limits. If `min_divers` is 3 or more, they never get catches that are all one other diver's.

**Every route keeps these rules.**
- A stored catch is read only for its own diver, to index it by date, or to publish a table.
- Nobody adds to, changes or removes from another diver's log.
- A published table's definition and figures are never changed or forgotten, even if it's deleted.
- A day is closed if a closing, published or deleted table covers it. No catch on a closed day is changed
  or removed, and none is moved onto one.
- A catch that's added on a closed day is stored as late. No catch is added on a day while a table that
  covers it is `closing`. An officer adds none on a closed day.
- No table closes a day that's already closed, unless a table with the very same limits covers it.
- No area, field or choice is removed, nor a grouping that a table uses.

**A catch is checked when a diver sends it.**
- The check on a new or corrected catch passes no number that's outside its field's range.
- A catch is added on a closed day only if it was sent as late. The reply to adding a catch has `late`
  just when its day was closed.

**Another diver's log makes no difference to your reply or refusal** when you add, read, correct or
delete a catch, or read tables, except through figures that have been published. The proof leaves out
timing, a new catch's id and the refusal for a full log, and trusts each route to pass on who is really
calling.

## What's only tested

- **Comparing several tables is only tested,** and so is keeping a late catch secret from someone who
  has the tables from before and after it. The tests play rivals who solve all the served weights
  exactly, and the efforts on each field. They draw logs, axes, periods, limits and kinds of table, with
  late catches, deletions, restarts and new headings in between. They also check that each weight that's
  withheld for an earlier table is one that a rival could have used. The service's own check counts
  modulo a prime of 61 bits, with some random factors, so it could miss a mix if that prime happened to
  divide one of its determinants.
- A table that hid everything would meet all the proved rules. Tests check that hiding finishes and
  doesn't hide everything, and that a table with nothing sensitive is shown whole.
- The whole way from logging, correcting and deleting catches to the JSON that's served is compared with
  a plain model, for every pair of axes that's allowed. Nothing is proved about reading a request,
  storing a catch as it was sent, counting all the right catches once each, choosing a table's headings,
  saving its limits and figures, or writing JSON.
- Tests check that both routes for a catch use the check on ranges, and that it allows both ends. They
  also check that a late catch is accepted, and still has `late` when it's read back.
- Publishes are raced with divers, other publishes, crashes and a failing disk. Each table has to add up
  to the logs and allow for the others, and the next has to know which late catches it counted.
- Tests check that a refused publish leaves its table planned, and that figures from before its days
  were opened again are never saved. They also cover the limit on overlap, which pairs of axes are
  refused, and that a table which keeps to its days' limits is accepted.
- Tests check who may call each route. Admitting and revoking, by several officers and across restarts,
  are compared with a plain model.
- For `GET /catches` and the other routes that the last proof leaves out, tests compare other people's
  replies. Those have to be the same with or without a catch that's in no shown total and adds no
  heading, and when the weights of a diver's hidden catches differ but the totals don't.
- The built server is timed on years of 18 tables, with and without rate tables and late catches. It
  also publishes the largest table, of 500 areas by 120 months, as both kinds. The other times, and the
  three minutes, are tested by the scripts in slow/, which are run by hand.

Some rules aren't proved, but are checked on every change. Only an officer edits definitions or lowers a
role, and never their own. Only admitted divers edit logs. A table's status only moves forward, or from
`closing` back to `planned`, and its definition stays the same. The quotas hold.

To run the proofs and the tests, use `stet prove` and `stet test --scripts`.

## Routes

| Who | Route | Body |
|-|-|-|
| Anyone | `POST /join`, `POST /login` | `name`, `password`. The reply has a bearer `token` |
| | `GET /healthz` | |
| Signed in | `POST /logout`, `POST /password` | `password`, `new_password` for the second |
| | `GET /catches`, `GET /catches/:id` | Their own, last entered first. Takes `?limit=`, and the reply's `next` as `?from=` |
| Diver | `POST /catches`, `PUT /catches/:id`, `DELETE /catches/:id` | `date`, `area`, `kg`, `fields`, and `late` to add one on a closed day |
| | `GET /areas`, `/fields`, `/groupings`, `/tables`, `/tables/:id` | |
| Officer | `GET /members` | Role 0 has only joined, 1 is a diver and 2 is an officer. Takes `?from=` |
| | `PUT` or `DELETE /members/:id/admission` | `DELETE` also takes another officer's role away |
| | `POST /areas` | `name` |
| | `POST /fields` | `name`, `type` (`choice`, `number` or `text`), `choices`, `required`, and a number's `min` and `max` |
| | `PUT /fields/:name` | `choices`, `required`, `min`, `max`. Leaving out `min` or `max` removes it |
| | `POST /groupings`, `DELETE /groupings/:name` | `name`, and `groups`, each with a `name` and `areas` |
| | `POST /tables`, `DELETE /tables/:id` | As in the examples, where `effort` and `count_late` are optional. An axis is `"area"`, `"month"`, `"year"`, `{"grouping": name}` or `{"field": name}` |
| | `POST /tables/:id/publish` | |

A refusal looks like `{"error": "period_closed", "message": "…"}`. A write may carry an
`Idempotency-Key`, but publishing ignores it, since that's always safe to repeat. NOTES.md has the
quotas and the smaller rules.

A table's axes have to differ. Area against a grouping gets 400 with `field` set to `columns`, either way
round, and so does month against year unless the period is within one calendar year. Most of their
cells could never have catches, and hiding those would hide every area or month.

## When a publish is slow or refused

A table's `status` is `planned`, then `closing`, then `published`. If a crash leaves it `closing`, publish
it again. After any of these 409s, the table shows nothing and is `planned`, and the days that only it
closed are open.

- `period_not_over` means that its last day hasn't ended everywhere.
- `limits_differ` means that it shares a day with a closing, published or deleted table that has another
  `min_divers` or `max_share_percent`.
- `too_much_overlap` means that too many tables are linked to it. Tables are linked if they share a day,
  or are both linked to a third. **Linked tables may have 200,000 cells between them, and each counts as
  at least 2,000.** Closing, deleted and rate tables count. A table's cells are (rows + 1) × (columns +
  1), with today's areas and choices, and always with a line for "(other areas)" or "(not given)". So
  over one year, any 19 tables of up to 100 areas fit.
- `too_much_work` means that it couldn't be checked in 165 seconds and 1 GiB. Crossing long fields can
  cause that, and so can sparse logs with many fields. Unlike the other refusals, it depends on the logs
  and on how busy the server is, so it may be tried again.

**Every publish answers within three minutes.** Each is promised within 30 seconds only for the runs of
tables that [slow/README.md](slow/README.md) names, such as a year of 12 monthly and 6 yearly tables with
100 areas, 50 divers, 20,000 catches and two fields of 4 choices. Each publish has its own 1 GiB, so set
`STET_MEMORY` to the bytes that the machine can spare, if nothing else limits the server.
