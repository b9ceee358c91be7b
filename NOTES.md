# Notes

## Open questions
- **Where do the tables come from?** The spec gives none, so each account defines its own, and has
  its own records. A table can't be altered once it's defined, and a record can't be deleted.
- **Is a row held back if its parent is stored already, but the batch's update to it is rejected?**
  Yes. The row refers to a rejected one, and may rely on the update.
- **Which wins if two rows describe the same record differently?** Neither, since "the last one"
  would make their order matter. Both are rejected until they agree.
- **Should a row of over 64 KiB hold back the rows that refer to it?** It doesn't, since none of it
  is kept, and so its key is unknown. If its record is already stored, those rows can be committed.
  Keeping its start would find most keys, but would use up the batch's 16 MiB.
- **How long may one account make the others wait?** There's no limit on an account's work. Every
  write waits for a commit, which can take several seconds, and four accounts that stall their
  uploads can hold all 32 turns. A rate limit would stop that, but would slow a large import too.

## Rules that must always hold
1. Every row that I sent is counted once: inserted, updated, unchanged or rejected.
2. No committed row refers to a rejected row, or to a record that doesn't exist.
3. A row is rejected only for a fault of its own, or because it depends on a row that has one, and
   I'm told which row that is.
4. Loading the same batch a second time changes nothing.
5. The order of unrelated rows never matters.
6. Nobody else sees my batches or records, and no record changes until I commit.
7. A commit happens whole or not at all, never with more rejections than I accepted, and whatever
   the server has confirmed survives a crash.

## Other rules that a user would notice
- The rows for one record stand or fall together, so a bad one holds back its good duplicates.
- Duplicates agree only if they have the same columns, with the same values once converted. The first
  counts as the insert or the update, and the others as unchanged.
- Caseless text is case-folded, so "Straße" is stored as "strasse". Accents still count.
- Rows may refer to themselves, or to one another in a cycle.
- A malformed row still describes its record, and holds rows back, if its table and key can be
  picked out. They can't if the key is damaged, repeated or cut off, or follows an unmatched quote
  or bracket.
- A row whose key can't be read describes no record, so it holds nothing back. A row that meant to
  refer to it uses the stored record, or gets `missing_reference` if there's none.
- Only the references in a row count. An update that leaves out a reference isn't held back by it.
- A row reports one fault at a time. A row that several faults hold back names the nearest, and ties
  go by table and key.
- A key may include a reference, but only to a table that was defined earlier.
- A name is 1 to 64 ASCII letters, digits, underscores, dashes or dots, and its case matters.
- An open batch is judged against the records as they are at each command, so another commit can
  change its outcomes. The later commit's values win. A committed batch's outcomes never change.
- A batch belongs to its account, outlives its connection, and counts toward the 20 until it's
  discarded, even if it's committed.
- A page has 100 items by default and 1,000 at most, and ends early once it passes 1 MiB.
- Records are listed in the order of their keys' JSON text, so 10 comes before 2.
- The connection closes after a failed `AUTH`, `ERR syntax` or `ERR busy`, after ten idle minutes,
  and if a command with its rows stalls for 30 seconds or takes two minutes to arrive.
- A command that runs out of memory gets no reply, and its connection is reset.
- A shutdown waits two seconds for a commit. One that takes longer isn't saved, and can be sent
  again.
- `REPAIR` is a command, so a row that isn't UTF-8 gets `ERR syntax` there, though `SEND` stages it.
