# Notes

## Rules that must always hold
1. I read back exactly what I wrote: each key finds its value, and no other key finds anything,
   nor does one that I deleted. An empty value is still a value.
2. A key that's out of order is refused, even in a deletion, and leaves my table as it was.
3. Each separator sorts after everything to its left and no later than anything to its right, and
   no shorter one would do.
4. The same records and settings always give the same bytes, and a data block has the same offset
   and size in every version. A table that I wrote with an earlier release still reads, whatever
   its size, and earlier releases refuse to open a new one.
5. If I drain after each `add` or `delete`, the writer keeps no finished block in memory.
6. A lookup reads at most one data block from each table, and nothing from a stack's tables that
   are older than the one that decides.
7. Stepping backward through a table or a stack gives its forward records in reverse, wherever I
   seek or turn around.
8. A scan of a table in either direction takes time in proportion to the file's bytes, whatever my
   keys are. A scan of a stack reads each block at most once, and its time for each stored record
   grows only with the keys' length and the logarithm of the number of tables.
9. The bytes between two keys are always within the bounds that the estimate gives.
10. A damaged file gives me an error, and never a wrong record or a crash. Every answer is that of
    the table whose directory was read, even if parts of another table land in its file, before it's
    opened or after. That holds whatever my keys and values are. A forged table may give any
    records, and one in the first three versions keeps the weakness that README.md gives it.
11. With a limit, no directory or block larger than it is ever read or given room.
12. A stack never gives me a value that a newer table replaced or deleted, whatever fails.
13. Putting a compaction's tables in place of the neighboring tables that it read changes no key's
    answer, provided that I keep deletions while older tables remain. The one exception is a value
    that my test calls expired. No new table has it, and a key that it decided then has no answer,
    and never an older table's.
14. A compaction loses no record, whatever fails and however I try its calls again. It never
    finishes a table that lacks one of its records. After any failure, `save_next` gives the same
    table again from its first byte, and it never reports that nothing is left while a table is
    unsaved. If any table's keys are out of order, even keys that are dropped, the compaction fails
    as damage in that table, and never reports that nothing is left.

## Other rules that a user would notice
Writing:
- Keys and values have no size limit. A key, a value and a whole table may each be empty.

Reading a table:
- With a limit, opening reports the first of these: a bad footer, a directory that's too large, a
  damaged directory, and the first block that's too large.
- A table whose end is missing is `:not_a_table`, or `:damaged` if what's left ends in any
  version's magic, as a value may. One that shrinks while it's open is `:damaged`.
- Damage in a data block is only reported when it's read, and the other blocks can still be used.
- Each call is one lookup, so a seek for a missing key and the step after it may read a block each.
  Finding a key and reading its value takes one block in all.
- A cursor keeps the last block that it read, and doesn't read that one again while it stays there.
  `get` keeps nothing.
- A step back just after a seek or a step forward parses the records from the restart before it. So
  a long `restart_interval` slows a cursor that keeps turning around, as it does a lookup.
- Estimates count the file's own bytes, after trimming, and those include every deletion. The
  estimate for a range whose `high` isn't after its `low` is 0.

Reading a stack:
- The same table may be in a stack more than once.
- A stack's estimate is a `Size` like a table's, so it panics if it would pass 2^56 bytes.
- A seek in a stack reads nothing from the tables that are older than the one that decides its key.
  The step after it needs every table, so it may read, and fail, even if the seek found its key.
- A stack's cursor seeks in each table when it turns around, or steps after a seek that failed. So
  it may then read a block again.

Compacting:
- While older tables remain, a compaction keeps even the deletion of a key that no table has.
- A target of 0 is like 1.
- A compaction reads the next table's first record before it finishes a table, so a failure to read
  that record leaves the table unfinished.
- Any of a compaction's calls may read many blocks to pass expired values. Writing a table passes
  those that follow it too, and asks about the next table's first value.
- A mixed or forged table may have a key that's in order, but where a seek can't find it. A
  compaction copies that key. If it has to write that new table again, it may fail with `:damaged`
  for the table that it read, and never gives other records.
