# Notes

## Open questions
- Should a gap agree with a duplicate that spells out its default, if the stored record has some other
  value there? They'd agree for a new record, but now one row keeps the value and the other changes
  it. I reject both as a conflict, as for any column that one row leaves out.

## Rules that must always hold
1. Every row that I sent is counted once: inserted, updated, unchanged or rejected.
2. No committed row refers to a record that doesn't exist, or to a rejected row whose table and key
   can be read, however long that row is and wherever its key stands.
3. A row is rejected only for a fault of its own, or because it depends on a row that has one, and
   I'm told which row that is.
4. Loading the same batch a second time rejects the same rows, and changes nothing.
5. The order of unrelated rows never matters.
6. Nobody else sees my batches or records, and no record changes until I commit.
7. A commit happens whole or not at all, never with more rejections than I accepted, and whatever
   the server has confirmed survives a crash.
8. A refused `SEND` or `REPAIR` stages nothing, and none of its rows is taken for a command.
9. A batch with cleaning rules has the outcomes, and commits the records, that it would if I had
   rewritten each value by hand, line lengths aside.
10. Setting a rule and then removing it leaves every outcome as it was, and no rule affects another
    batch's rows.
11. A refused `CLEAN` changes nothing.
12. The `roots` and `holds` of a summary's groups add up to the batch's rejected rows.
13. A new record has the values that it would if I had typed the default into its row.
14. A default never changes a stored record.
15. A blank in a column that has a default never clears a stored value.
16. A page of an open batch is never out of date: it shows what a commit would do at that moment.

## Other rules that a user would notice
- Each account defines its own tables, and has its own records. A table can't be altered once it's
  defined, and a record can't be deleted.
- A rejected update to a stored parent holds back its children, since they may rely on the update.
- Rows that describe one record differently are both rejected until they agree, since "the last one
  wins" would make their order matter.
- The rows for one record stand or fall together, so a bad one holds back its good duplicates.
- Duplicates agree only if they have the same columns, with the same values once cleaned and
  converted. The first counts as the insert or the update, and the others as unchanged.
- Caseless text is case-folded, so "Straße" is stored as "strasse". Accents still count.
- Rows may refer to themselves, or to one another in a cycle.
- A row that's malformed or over 64 KiB still describes its record, and holds rows back, if its table
  and key can be picked out by README.md's rule. The table may be defined after the row was sent. A
  square bracket and a brace never match each other.
- A row of any length whose table or key can't be read holds nothing back, since any choice of record
  would be a guess.
- A long row that an older server staged wasn't kept, so it holds nothing back and counts no bytes.
- Only the references in a row count. An update that leaves out a reference isn't held back by it.
- A row reports one fault at a time. A row that several faults hold back names the nearest, and ties
  go by table and key.
- A key may include a reference, but only to a table that was defined earlier.
- A name is 1 to 64 ASCII letters, digits, underscores, dashes or dots, and its case matters.
- An open batch is judged against the records as they are at each command, so another commit can
  change its outcomes. The later commit's values win. A committed batch's outcomes never change.
- A batch belongs to its account, outlives its connection, and counts toward the 20 until it's
  discarded, even if it's committed.
- A page has 100 items by default and 1,000 at most, and ends early once it passes 1 MiB. `RULES`
  isn't paged, and gives each rule without the spacing that it was sent with.
- The next page after a change takes as long as `STATUS`. So does the next after a `DEFINE`, `COMMIT` or
  `DISCARD` anywhere in its account, and every page while the server is short of memory.
- Records are listed in the order of their keys' JSON text, so 10 comes before 2.
- There's no rate limit, since it would slow a large import. So every write waits for a commit, which
  can take several seconds, and four accounts that stall their uploads can hold all 32 turns.
- The connection closes after a failed `AUTH`, `ERR syntax` or `ERR busy`, after ten idle minutes,
  and if a command with its rows stalls for 30 seconds or takes two minutes to arrive.
- A command that runs out of memory gets no reply, and its connection is reset.
- A shutdown waits two seconds for a commit. One that takes longer isn't saved, and can be sent
  again.
- `REPAIR` is a command, so a row that isn't UTF-8 gets `ERR syntax` there, though `SEND` stages it.
  So does a `REPAIR` of over 128 KiB, even if its row would also pass the batch's limit.
- `CLEAN` is a command too, so one that has no rule or an impossible name, isn't UTF-8 or is over
  128 KiB gets `ERR syntax`. Otherwise it's checked in this order: batch, table, column, rule, limit.
- A replacement is read as a quoted value, so it's trimmed, and a blank one is null. It isn't checked
  against the column's type until a row uses it. An array or an object is never replaced.
- A reference takes only `replace`. If its key is one column, and that column's rule makes it null,
  the reference is null. A null part of a longer key is a `bad_value`.
- A unit's case matters, and its space is one ordinary space, on the side of the digits. So `$-5` and
  `- $5` are refused. A unit's characters are counted as code points.
- A batch's size isn't limited once it's cleaned, however much its replacements and defaults add.
- A reference that only its key's rule makes null isn't a gap, so it doesn't get its column's default,
  and it clears a stored reference. A default that the key's rule makes null is null, so in a required
  column it's a `missing_value`.
- A default's 100 bytes are counted before it's trimmed. It's one value, so it's a `bad_value` in a
  reference to a key of several columns.
- In choosing which fault to report, a default stands where its blank does. Those for columns that are
  left out come after the row's own values, in the table's order.
- A new record's duplicates are compared with their defaults filled in. For a stored record, a gap
  agrees with a duplicate that spells out the default, if the record has that value and the row's
  other defaults can be read. Its other values may change.
