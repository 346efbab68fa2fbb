# Notes

## Open questions about the spec
None.

## Rules that must always hold
1. I read back exactly what I wrote: each key finds its value, and no other key finds anything,
   nor does one that I deleted. An empty value is still a value.
2. A lookup reads at most one data block from each table, and nothing from a stack's tables that
   are older than the one that decides.
3. Each separator sorts after everything to its left and no later than anything to its right, and
   no shorter one would do.
4. Stepping backward gives the forward records in reverse, wherever I seek or turn around.
5. A damaged file gives me an error, and never a wrong record or a crash. Every answer is that of
   the table whose directory was read, even if parts of another table land in its file, before it's
   opened or after. That holds whatever my keys and values are. A forged table may give any records,
   and one in the first three versions of the format keeps the weakness that README.md gives it.
6. A key that's out of order is refused, even in a deletion, and leaves my table as it was.
7. The bytes between two keys are always within the bounds that the estimate gives.
8. A table that I wrote with an earlier version still reads, whatever its size.
9. If I drain after each `add` or `delete`, the writer keeps no finished block in memory.
10. A scan of a table in either direction takes time in proportion to the file's bytes, whatever my
    keys are. A scan of a stack reads each block at most once, and its time for each stored record
    grows only with the keys' length and the logarithm of the number of tables.
11. With a limit, no directory or block larger than it is ever read or given room.
12. The same records and settings always give the same bytes, and data blocks have the offsets and
    sizes that they had in earlier versions. Earlier releases refuse to open a new table.
13. A stack never gives me a value that a newer table replaced or deleted, whatever fails.
14. Stepping backward through a stack gives its forward records in reverse, wherever I seek or turn
    around.
15. Putting a compaction's tables in place of the neighboring tables that it read changes no key's
    answer, provided that I keep deletions while older tables remain. The one exception is a key
    whose deciding value has expired, which then has no answer, and never an older table's.
16. A compaction never finishes a table that lacks one of its records, whatever fails.
17. No new table has a value that my compaction's test calls expired.
18. If any table's keys are out of order, a compaction fails as damage in that table, and never
    reports that nothing is left, whatever it drops and however I try its calls again.
19. `save_next` never reports that nothing is left while a table is unsaved. After any failure, it
    gives the same table again from its first byte.

## Other rules that a user would notice
- Keys sort byte by byte, and a prefix sorts before a longer key. A key, a value and a whole table
  may each be empty.
- A repeated key is refused, like one that's out of order.
- Each call is one lookup, so a seek for a missing key and the step after it may read a block each.
  Finding a key and reading its value takes one block in all.
- Estimates count the file's own bytes, after trimming.
- With a limit, opening reports the first of these: a bad footer, a directory that's too large, a
  damaged directory, and the first block that's too large.
- Keys and values have no size limit. A block is never larger than `block_size`, unless it holds a
  single record that doesn't fit in one.
- Opening a table reads no data block, so damage in one is only reported when it's read. The other
  blocks can still be used.
- A table whose end is missing is `:not_a_table`, or `:damaged` if what's left ends in any
  version's magic, as a value may. One that shrinks while it's open is `:damaged`.
- A cursor keeps the last block that it read, and doesn't read that one again while it stays there.
  `get` keeps nothing.
- A step back just after a seek or a step forward parses the records from the restart before it. So
  a long `restart_interval` slows a cursor that keeps turning around, as it does a lookup.
- The estimate for a range whose `high` isn't after its `low` is 0.
- A deletion of a key that no table has is a record like any other. It counts in estimates, and a
  compaction keeps it while older tables remain.
- The same table may be in a stack more than once.
- A stack's estimate is a `Size` like a table's, so it panics if it would pass 2^56 bytes.
- A seek in a stack reads nothing from the tables that are older than the one that decides its key.
  The step after it needs every table, so it may read, and fail, even if the seek found its key.
- A stack's cursor seeks in each table when it turns around, or steps after a seek that failed. So
  it may then read a block again.
- A compaction's target counts only data blocks, and never cuts one short. A target of 0 is like 1.
- A compaction reads the next table's first record before it finishes a table, so a failure to read
  that record leaves the table unfinished.
- A mixed or forged table may have a key that's in order, but where a seek can't find it. A
  compaction copies that key. If it has to write that new table again, it may fail with `:damaged`
  for the table that it read, and never gives other records.
- A deletion that takes an expired value's place counts toward the target, like any other.
- Any of a compaction's calls may read many blocks to pass expired values. Writing a table passes
  those that follow it too, and asks about the next table's first value.
