# Notes

## Open questions about the spec
- **Should a reader limit the memory that a file can ask for?** Today a directory or a block is
  read whole, at any size that fits in the file. So a forged footer on a huge sparse file can use up
  the memory. The alternative is a limit that the caller gives to `Table.open`.
- **Is a seek and the step after it one lookup?** I took each call as one. A shortest separator
  doesn't say where the block on its left ends, so the first record after a *missing* key can be in
  the next block. A cursor therefore rests between two records. A seek reads at most one block, and
  so does each step. Finding a key and reading its value takes one block in all.
- **May a key be written twice?** No. If a block ended between two equal keys, no separator could
  sort after the left one and no later than the right one.
- **Which bytes are "between two keys"?** The file's own, after trimming, and not the sizes of the
  keys and values that were written.

## Rules that must always hold
1. I read back exactly what I wrote: each key finds its value, and no other key finds anything.
2. A lookup reads at most one data block.
3. Each separator sorts after everything to its left and no later than anything to its right, and
   no shorter one would do.
4. Stepping backward gives the forward records in reverse, wherever I seek or turn around.
5. A damaged file gives me an error, and never a wrong record or a crash. Every answer is that of
   the table whose directory was read, even if parts of another table land in its file, before it's
   opened or after. A forged table may give any records, and one in the first version of the format
   can't tell another table's block from its own.
6. A key that's out of order is refused, and leaves my table as it was.
7. The bytes between two keys are always within the bounds that the estimate gives.
8. A table that I wrote with an earlier version still reads, whatever its size.
9. If I drain after each `add`, the writer keeps no finished block in memory.
10. A scan in either direction takes time in proportion to the file's bytes, whatever my keys are.

## Other rules that a user would notice
- Keys sort byte by byte, and a prefix sorts before a longer key. A key, a value and a whole table
  may each be empty.
- Keys and values have no size limit. A block is never larger than `block_size`, unless it holds a
  single record that doesn't fit in one.
- Opening a table reads no data block, so damage in one is only reported when it's read. The other
  blocks can still be used.
- A table whose end is missing is `:not_a_table`, or `:damaged` if what's left ends in either
  version's magic, as a value may. One that shrinks while it's open is `:damaged`.
- A cursor keeps the last block that it read, and doesn't read that one again while it stays there.
  `get` keeps nothing.
- A step back just after a seek or a step forward parses the records from the restart before it. So
  a long `restart_interval` slows a cursor that keeps turning around, as it does a lookup.
- If `drain`'s `write` fails, the same bytes are offered again by the next `drain` or `finish`. A
  caller whose write may have been partly done has to undo that part, or start the file again.
- The estimate for a range whose `high` isn't after its `low` is 0.
