# Reviews

## 2027-01-07, at 70220c9
I tried the package from a program that added it with `stet add`, and found one bug.

### Bug: another table's block passes as the table's own, if the values end in their own CRC-32C
A value like that is ordinary in a storage engine, and so is a small table that's stored as a value.

**Input.** With the default settings, so in the second version:
1. Save a table with the key "a" and the value `6f6c64 0401baff`, which is "old" and then its
   CRC-32C, little-endian. Open it from an `io.File`.
2. Overwrite the file in place with a table of "a" and `6e6577 2efc43d7`, the same for "new".
3. Call `get("a")` on the table that's open.

**Right answer.** `:damaged(0)`. Rule 5 in NOTES.md says that every answer is that of the table
whose directory was read, even if parts of another table land in its file. README.md allows only
"about one in four billion" such blocks to pass.

**What it did.** It gave the value "new…", with no error.

It isn't a rare pair of values. Take two tables of key000000 to key009999, one with "old000000" and
so on, and one with "new000000" and so on. Write the second over the first, and `get` every key:

| Each value is | Overwritten | Old | New | Errors |
|-|-|-|-|-|
| just that text, for comparison | all, after opening | 0 | 0 | 10,000 |
| the text and its CRC-32C | all, after opening | 0 | 10,000 | 0 |
| the text and its CRC-32C | the first 4,096 bytes, before opening | 9,772 | 228 | 0 |
| a table of "name" and the text | all, after opening | 0 | 10,000 | 0 |
| a table of "name" and the text | the first 65,536 bytes, before opening | 8,959 | 1,041 | 0 |

So a copy that stops partway can leave a mix of two tables that reads as sound. A compaction of
either mixed file finished with no error too.

### For the owner to decide
README.md or NOTES.md names each of these, so they aren't bugs. I saw each one happen.
- **Trying a failed save again can lose a whole table.** Compact key000000 to key004999, each with
  "old", with a target of 32,768. Loop on `next_table`, and `continue` if `io.save_with` fails. With
  files limited to 16 KB, the first save failed after `write_table` had succeeded, since its bytes
  were buffered. `next_table` moved on, and the loop ended normally with 320 of the 5,000 keys
  saved. README.md says to save again first, but that same loop is right after a failed read, and a
  full disk could do this. Should moving on need the caller's word that the table was saved?
- **A table in the first version takes another table's block as its own,** whatever its values are.
  One of a "1" and b "1", with the first block of one that has a "2", gave "2" and "1".
- **With no `limit`, which is the default, a forged footer takes as much memory as the file's
  size.** A sparse file of 2 GiB, with nothing but a footer, took 2 GiB before it was `:damaged`.
  With a limit, it was refused at once.
- **By default, a compaction in which every value has expired still makes a table,** of deletions.
  That's the open question in NOTES.md. I think it's right, since older values would come back.

### What else I tried, and found right
- 200,000 random stacks of up to six tables, against a sorted list. They had many tied, empty and
  long keys, empty values and deletions. Each had 200 lookups, seeks and steps, while up to 30% of
  reads failed or came up short.
- A compaction of each, with random settings, with and without expiry, with failed reads and writes,
  and with tables written twice. The bytes and the places where tables end were right.
- A million keys, and one key and value of 20 MB each, compacted with a test that holds a set of
  500,000 keys. I changed the block size, the target and `older_tables_remain` in turn. Each run took
  0.17 to 0.32 s, even the one that made a million tables.
- A value of 4.4 GB, written to a real file and read back, and README.md's three examples.

## 2027-01-07, at d2c3550
I looked where the review above didn't, from programs that added the package, and found one more
bug. The code hasn't changed since that review, so its bug is still open.

### Bug: a compaction that's tried again after `:damaged` can succeed, and lose sound records
It needs a table whose keys are out of order. A table in the first version gets that way by accident,
when a copy over it stops partway. In the second version, I only saw it with a forged table.

**Input.** These 83 bytes are a first-version table of a, b and c, each with "1" and its own block.
Its first block has been overwritten with that of a table of z "1". `get` still finds b and c.

    0001017a310000000001000000769d9bd7
    000101623100000000010000004285312f
    000101633100000000010000008d9128b0
    11001101621101632e664e73
    33000000000000003d340eef53425441424c4531

1. Compact a stack of that table, with the default settings. `next_table` returns true, and
   `write_table` fails with `:damaged(17)`, which is right.
2. Call `write_table` again with a new file, as README.md says to after a failure.

**Right answer.** The same failure, however often it's tried. NOTES.md says that a compaction that
meets keys out of order fails, and rule 16 that it never finishes a table that lacks one of its
records, whatever fails. The ticket says that no new table is empty. The first version's known
weakness lets z be read as the table's own, but b and c are in blocks that nothing touched.

**What it did.** The second call succeeded, with an empty table of 24 bytes, and `next_table` then
returned false. A caller that now removes the old table, as README.md's store does, loses b and c.

It happens at an ordinary size too. OLD has key000000 to key009999, each with "old", written by the
first release (0f98552). Put the first 4,096 bytes of another such table of 10,000 keys over it.
Compact with a target of 32,768, and try a failed `io.save_with` once more. Each run below failed
once with `:damaged(4093)`, and then ended normally, with or without an `is_expired`. These count
the keys that gave "old" before the compaction, and something else after it:

| The other table starts at | The stack is OLD alone | OLD is over a table of the same keys with "was" |
|-|-|-|
| key005000 | 4,480 are gone | 4,160 give "was" |
| key100000 | 9,480 are gone, and the one new table is empty | 8,840 give "was" |

So values that were replaced come back too, against rules 13 and 15.

### For the owner to decide
README.md or NOTES.md names both of these, so they aren't bugs. I saw each one happen.
- **A `limit` doesn't bound a compaction's memory,** which includes the new table's directory. Take
  100,000 keys, each of 16,384 "p"s and six digits, with empty values, and write them with a block
  size and a restart interval of 1 << 20. That's 628 KB, and opens with a limit of 1 MiB. Compacting
  it with the defaults took 3.1 GiB of memory, and wrote 3.3 GB. With a target of 64 MiB it took
  129 MiB. Should README.md tell those who compact a stranger's file to give a target?
- **Draining again after a write that was partly done spoils the whole table.** I let the third
  write store 100 bytes and fail, and carried on. Every later call succeeded, and opening the file
  gave `:damaged`. Only NOTES.md warns of this, and users read README.md.

### What else I tried, and found right
- 400 random tables, each written by the real code of 0f98552, a200d3b, 44aae09 and today. Today's
  code read them all as their own releases did, and the last three wrote the same bytes. They had
  keys that share up to 16 KB, and the smallest and largest settings.
- One stack of real files, shared by eight jobs through `cores.map`, and then compacted over its own
  files with `io.save_with`. The open stack and the new one both gave the right answers.
- A table reached through a link, and as standard input. A pipe, a folder, /dev/null and a table
  joined to itself were each refused.
- A table stored in chunks inside another, read through a source of my own that fails with
  `ReadError`. Damage to the outer one came back as `:source`, and the other keys still read.
  `stet prove` passes in a program that has that source.
- Scans both ways and compactions of a million records: in one block, in a block each, with one
  restart, beside a key of 20 MB, and tied across 10,000 tables. Each took under 0.3 s. With one
  restart, seeking and turning around took 10 ms, which NOTES.md warns of.
