# How long a publish takes

These were the slowest publishes in each run of linked tables, with 50 divers and evenly drawn catches.
sparse.stet and times.stet have each run's axes. **Each publish is promised within 30 seconds for these
runs alone,** and not for the three that are marked.

| Linked tables | Catches | Time |
|-|-|-|
| 12 monthly and 6 yearly, of 100 areas, with two fields of 4 choices | 20,000 | 1 s |
| The same, if every second one is a rate table | 20,000 | 3 s |
| 12 monthly and 6 yearly, with three fields of 16 choices | 20,000 | 16 s |
| The same, with fewer catches (not promised) | 10,000 | 20 s |
| The same, with still fewer (not promised) | 5,000 | 15 s |
| 12 monthly and 6 yearly, with four fields of 12 choices | 5,000 | 6 s |
| 12 monthly and 5 yearly, with one field of 100 choices | 60,000 | 11 s |
| The same, with 25 late catches after each (not promised) | 60,000 | 24 s |
| 80 of most of a year, each a day shorter | 20,000 | 5 s |
| One by zone and three of 500 areas, by 120 months | 150,000 | 6 s |
| The same, if every second one is a rate table | 150,000 | 12 s |
| 12 monthly and 6 yearly, with two fields of 4 choices, and 25 late catches after each | 20,000 | 9 s |
| The same, with two fields of 16 choices, on either of two sets of axes | 5,000 | 13 s |

Crossing several long fields can be much slower, and so can sparse logs with many fields. With seven
fields of 8 choices and 5,000 catches, the last of 18 tables took 26 s in one draw, and was too much
work in others. Two crossed fields of 100 choices are too much work with 60,000 catches.
too_much_work.stet checks that both get an answer within three minutes.

The time for the largest table, of 500 areas by 120 months, grows with the number of divers. By hand,
with 300 divers and up to 200,000 catches, it took 2 to 5 s.

## Taking the times

Each script takes minutes, so the gate leaves them out. To run one, from the project's top:

    stet build && stet build slow/times.stet -o tmp/times
    bin=$PWD/tmp; cd "$(mktemp -d)" && PROGRAM=$bin/main PORT=8099 URL=http://127.0.0.1:8099 $bin/times
