# Notes

## Rules that must always hold
1. Every row that I sent is counted once: inserted, updated, unchanged or rejected. A summary counts
   each rejected row once too.
2. No committed row refers to a record that doesn't exist, or to a rejected row whose table and key
   can be read, however long that row is and wherever its key stands.
3. A row is rejected only for a fault of its own, or because it depends on a row that has one, and
   I'm told which row that is.
4. Loading the same batch a second time rejects the same rows, and changes nothing.
5. The order of unrelated rows never matters.
6. Nobody else sees my batches or records, and no record changes until I commit.
7. A commit happens whole or not at all, never with more rejections than I accepted, and whatever
   the server has confirmed survives a crash.
8. A refused `SEND`, `REPAIR` or `CLEAN` changes nothing, and none of its rows is taken for a command.
9. A batch has the outcomes, and commits the records, that it would if I had rewritten each value by
   hand by its cleaning rules, line lengths aside. A rule that I removed, or gave to another batch, has
   no effect on it.
10. A new record has the values that it would if I had typed the defaults into its gaps. In a stored
    record, neither a gap nor its default changes or clears a value.
11. A page of an open batch is never out of date: it shows what a commit would do at that moment.

## Other rules that a user would notice

### Tables, records and batches
- A name is 1 to 64 ASCII letters, digits, underscores, dashes or dots, and its case matters.
- A key may include a reference, but only to a table that was defined earlier.
- Records are listed in the order of their keys' JSON text, so 10 comes before 2. The key that a page
  starts after doesn't have to exist.
- A batch outlives its connection, and counts toward the 20 until it's discarded, even if it's committed.
- An open batch is judged against the records as they are at each command, so another commit can
  change its outcomes. The later commit's values win. A committed batch's outcomes never change.
- A page has 100 items by default and 1,000 at most, and ends early once it passes 1 MiB. `RULES`
  isn't paged, and gives each rule without the spacing that it was sent with.

### Duplicates and references
- Duplicates agree only if they have the same columns, with the same values once cleaned and
  converted. The first then counts as the insert or the update, and the others as unchanged. Otherwise
  all are rejected, since "the last one wins" would make their order matter.
- A new record's duplicates are compared with their defaults filled in. For a stored record, a gap
  agrees with a duplicate that spells out the default if the record has that value, and the row's other
  defaults can be read. Its other values may change. If the stored value is something else, the two
  rows conflict.
- A rejected update to a stored parent holds back its children, since they may rely on the update. But
  only the references in a row count, so an update that leaves out a reference isn't held back by it.
- Rows may refer to themselves, or to one another in a cycle.

### Faults
- A row reports one fault at a time. In choosing which, a default stands where its blank does, and those
  for columns that are left out come after the row's own values, in the table's order.
- A row that several faults hold back names the nearest, and ties go by table and key.
- A malformed or long row's table may be defined after the row was sent. In finding its key, a square
  bracket and a brace never match each other.
- A long row that an older server staged wasn't kept, so it holds nothing back and counts no bytes.

### Cleaning
- A `CLEAN` is checked in this order: batch, table, column, rule, limit.
- A replacement is read as a quoted value, so it's trimmed, and a blank one is null. It isn't checked
  against the column's type until a row uses it. An array or an object is never replaced.
- If a reference's key is one column, and that column's rule makes it null, the reference is null. That
  isn't a gap, so it gets no default, and it clears a stored reference. A default that's made null in
  this way is a `missing_value` in a required column. A null part of a longer key is a `bad_value`.
- A unit's case matters, and its space is one ordinary space, on the side of the digits. So `$-5` and
  `- $5` are refused. A unit's characters are counted as code points.
- A default's 100 bytes are counted before it's trimmed. It's one value, so it's a `bad_value` in a
  reference to a key of several columns.

### Connections
- A command gets `ERR syntax`, before anything else is checked, if it isn't UTF-8, is over 128 KiB, lacks
  an argument or has an impossible name for one. A `CLEAN`'s rule and a `REPAIR`'s row are part of their
  commands, so `REPAIR` refuses some rows that `SEND` would stage.
- The connection closes after a failed `AUTH`, `ERR syntax` or `ERR busy`, after ten idle minutes,
  and if a command with its rows stalls for 30 seconds or takes two minutes to arrive.
- There's no rate limit, since it would slow a large import. Four accounts that stall their uploads can
  hold all 32 turns to upload.
- A command that runs out of memory gets no reply, and its connection is reset.
- A shutdown waits two seconds for a commit. One that takes longer isn't saved, and can be sent again.
