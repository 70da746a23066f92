# Notes

## Open questions
1. **Should tables be live?** The spec doesn't say when a table is worked out. A rival who watched a
   live table would see each catch land in its cell. So the officer publishes a table once its
   period is over, and that period's logs are closed for as long as it's published.
2. **Who guards against comparing two tables?** The spec protects a table from its own totals, and
   so does the service. A table of zones and a table of their areas, or of two periods that differ
   by a day, can still be subtracted from each other. Choosing safe tables is left to the officer.
3. **Is a cell with no catches shown as zero?** No. Nobody is "too few divers", and if zeros were
   shown, every hidden cell would mark a place where somebody fishes.

## Rules that must always hold
1. A weight is never shown if too few divers caught it, or if one diver caught too much of it. That
   goes for totals too.
2. No row or column with a visible total has exactly one hidden cell.
3. Subtracting what's shown from a total never gives away a hidden catch.
4. Every weight that's shown is the exact sum of its entries.
5. Nobody else can read or change my log, not even the officer.
6. Only members whom the officer has admitted see tables or add to them.
