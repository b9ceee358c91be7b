# Notes

## Open questions
- **Where do the tables come from?** The spec gives none, so each account defines its own, and has
  its own records. A table can't be altered once it's defined, and a record can't be deleted.
- **Is a row held back if its parent is stored already, but the batch's update to it is rejected?**
  Yes. The row refers to a rejected one, and may rely on the update.
- **Which wins if two rows describe the same record differently?** Neither, since "the last one"
  would make their order matter. Both are rejected until they agree.

## Rules that must always hold
1. Every row that I sent is counted once: inserted, updated, unchanged or rejected.
2. No committed row refers to a rejected row, or to a record that doesn't exist.
3. A row is rejected only for a fault of its own, or because it depends on a row that has one, and
   I'm told which row that is.
4. Loading the same batch a second time changes nothing.
5. The order of unrelated rows never matters.
6. Nobody else sees my batches or records, and no record changes until I commit.
7. A commit happens whole or not at all, never with more rejections than I accepted, and whatever
   the server has confirmed survives a crash.
