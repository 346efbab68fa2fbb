# Reviews

## 2027-01-07, at 70220c9
I tried the package from a program that added it with `stet add`, and found one bug.

### Bug: another table's block passes as the table's own, if the values end in their own CRC-32C
A value like that is ordinary in a storage engine, and so is a small table that's stored as a value.

**Input.** With the default settings, so in the second version:
1. Save a table with the key "a" and the value `6f6c64 0401baff`, which is "old" and then its
   CRC-32C, little-endian. Open it from an `io.File`.
2. Overwrite the file in place with a table of "a" and `6e6577 2efc43d7`, the same for "new".
3. Call `get("a")` on the table that's open.

**Right answer.** `:damaged(0)`. Rule 5 in NOTES.md says that every answer is that of the table
whose directory was read, even if parts of another table land in its file. README.md allows only
"about one in four billion" such blocks to pass.

**What it did.** It gave the value "new…", with no error.

It isn't a rare pair of values. Take two tables of key000000 to key009999, one with "old000000" and
so on, and one with "new000000" and so on. Write the second over the first, and `get` every key:

| Each value is | Overwritten | Old | New | Errors |
|-|-|-|-|-|
| just that text, for comparison | all, after opening | 0 | 0 | 10,000 |
| the text and its CRC-32C | all, after opening | 0 | 10,000 | 0 |
| the text and its CRC-32C | the first 4,096 bytes, before opening | 9,772 | 228 | 0 |
| a table of "name" and the text | all, after opening | 0 | 10,000 | 0 |
| a table of "name" and the text | the first 65,536 bytes, before opening | 8,959 | 1,041 | 0 |

So a copy that stops partway can leave a mix of two tables that reads as sound. A compaction of
either mixed file finished with no error too.

### For the owner to decide
README.md or NOTES.md names each of these, so they aren't bugs. I saw each one happen.
- **Trying a failed save again can lose a whole table.** Compact key000000 to key004999, each with
  "old", with a target of 32,768. Loop on `next_table`, and `continue` if `io.save_with` fails. With
  files limited to 16 KB, the first save failed after `write_table` had succeeded, since its bytes
  were buffered. `next_table` moved on, and the loop ended normally with 320 of the 5,000 keys
  saved. README.md says to save again first, but that same loop is right after a failed read, and a
  full disk could do this. Should moving on need the caller's word that the table was saved?
- **A table in the first version takes another table's block as its own,** whatever its values are.
  One of a "1" and b "1", with the first block of one that has a "2", gave "2" and "1".
- **With no `limit`, which is the default, a forged footer takes as much memory as the file's
  size.** A sparse file of 2 GiB, with nothing but a footer, took 2 GiB before it was `:damaged`.
  With a limit, it was refused at once.
- **By default, a compaction in which every value has expired still makes a table,** of deletions.
  That's the open question in NOTES.md. I think it's right, since older values would come back.

### What else I tried, and found right
- 200,000 random stacks of up to six tables, against a sorted list. They had many tied, empty and
  long keys, empty values and deletions. Each had 200 lookups, seeks and steps, while up to 30% of
  reads failed or came up short.
- A compaction of each, with random settings, with and without expiry, with failed reads and writes,
  and with tables written twice. The bytes and the places where tables end were right.
- A million keys, and one key and value of 20 MB each, compacted with a test that holds a set of
  500,000 keys. I changed the block size, the target and `older_tables_remain` in turn. Each run took
  0.17 to 0.32 s, even the one that made a million tables.
- A value of 4.4 GB, written to a real file and read back, and README.md's three examples.
