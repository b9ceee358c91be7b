# Reviews

## 2027-01-07, at b6ccfa0

Two bugs were found, and neither is in defaults. Everything below was seen on the built server.

### Bugs

**1. A row that lacks a comma beside its key holds nothing back, so its dependents are committed.**
Define these tables, and commit `customers {"email":"ann","country":"FR"}`:

    DEFINE [{"name":"customers","key":["email"],"required":["country"],"columns":{"email":"caseless","country":"text","since":"date","name":"text"}},{"name":"orders","key":["id"],"columns":{"id":"int","customer":{"ref":"customers"},"total":"decimal"}}]

Then send these rows in a new batch:

    customers {"country":"GB" "email":"ann"}
    orders {"id":2,"customer":"ann"}
    customers {"email":"ann","country":"DE"}

- Right answer: all three are rejected, with row 1 as their root. Its key isn't damaged, repeated or cut
  off, and follows no unmatched quote or bracket, which are the only exceptions that NOTES.md gives. So
  rule 2 applies, and SPEC.md's "No committed row refers to a rejected one". With two commas in that
  place, instead of none, the row does hold others back.
- What it did: row 1 is `malformed` with `"holds":0`, row 2 is inserted and row 3 is updated. A commit
  that allows the rejection stores order 2.
- The same happens if the missing comma follows the key, as in `{"email":"ann" "country":"GB"}`. If the
  customer is new, her order is listed as a root cause of its own, with `missing_reference`.

**2. Paging through a full batch's rejections takes over two minutes.** Send 5,000 customers whose
`since` is `"05/13/2020"`, and 45,000 orders of 14 ordinary columns that refer to them, 13 MB in all.
All 50,000 are rejected. Then read `REJECTIONS b 100 after` to the end, with no other command between
the pages. That's the default page size.

- Right answer: a few seconds. SPEC.md makes this paging the client's ordinary work, nothing changes
  between the pages, and `STATUS` judges the whole batch in 0.3 s. Once the batch is committed, the same
  500 pages take 1.0 s.
- What it did: the 500 pages took 130 s. With pages of 1,000, the largest allowed, it took 13 s.

### For the owner to decide

README.md or NOTES.md names each of these gaps, so they aren't counted as bugs. Each could hurt a user.

1. **Next month's export loses a default, or is rejected.** This is NOTES.md's open question. With defaults
   for `country` and `since`, commit `customers {"email":"ann","name":"Ann","country":"","since":""}`. Load
   it again with the same rules, but with the name `"Ann B"`. It's a `missing_value`, and holds back her
   orders. Leave `country` out, and it's updated, and her `since` is cleared with no warning. Should a
   blank keep the stored value, in a column that has a default?
2. **A default can stop a null from clearing a stored value.** Commit
   `customers {"email":"bo","country":"FR","since":"2020-01-01"}` with no rules. In a batch where `since`
   has the default `"2020-01-01"`, send that row with `"since":null`. It's unchanged, and the date stays,
   though no default put it there. Is that acceptable, when defaults are "only for new records"?
3. **Common export damage hides a row's key.** Each of these is rejected, but an order for the stored `ann`
   is still inserted. Should the last two, whose keys are whole, hold it back?
   - `customers {"name":"5" disk","email":"ann"}` or `customers {"name":"C:\","email":"ann"}`
   - `customers {"country":"GB","email":"ann"`, which lacks only its brace
   - a good row after a byte-order mark, as on a Windows file's first line, which is `unknown_table`
4. **One account can keep the server busy for much longer than README.md's worst figure of 20 s.** Take a
   key of 100 text columns, each of which replaces `1` with 100 control characters, and nest it in 97
   tables' two-column keys. `STATUS` of 25,000 rows that refer to it took 169 s and 3.7 GB. That's
   contrived, but a commit judges the rows too, and every account's writes wait for a commit. Another
   account's `OPEN` waited 3.5 s for a commit of 99 defaults a row, which the quota then refused. Is it
   enough that accounts are trusted?
5. **Four accounts can stop everyone's uploads.** With eight slow `SEND`s each, another account's one-row
   `SEND` waited 60 s and got `ERR busy`. Is that still acceptable?

### What else was tried, with nothing wrong

- 9,600 drawn batches against a separate model, with rules, defaults, duplicates, keys within keys,
  reloads and restarts. The outcomes, the summaries' totals and the records all agreed.
- The edges of numbers, keys, defaults and row numbers, line breaks in names, and 24 kinds of damaged row,
  apart from those above. Each of 43,000 odd caseless keys was listed, and found again by `GET`.
- Rows of 16 MB, or of thousands of columns or accents, and 50,000 rows with 70 defaults, loaded twice.
- Another account's view, commands and uploads that were cut off, racing `SEND`s and `COMMIT`s, twelve
  kills around a commit, two servers on one folder, and data from the version before defaults.
- A data file cut in half. The store says so in its log, and starts without the later commits.

## 2027-01-07, second review, at ba40cf8

The code hasn't changed since the review above, so its two bugs are still open. This one looked mostly at
storage, memory and the connection, and found one more bug, which is narrow. Everything below was seen on
the built server, with the tables of bug 1 above unless it says otherwise.

### Bug

**3. A malformed row holds nothing back if a digit follows the comma after its key.** Commit
`customers {"email":"ann","country":"FR"}`. Then send these rows in a new batch `b`. The first has a
year for a column's name, without its quotes:

    customers {"email":"ann",2020:"x"}
    orders {"id":2,"customer":"ann"}
    customers {"email":"ann","country":"DE"}

- Right answer: all three are rejected, with row 1 as their root, by rule 2. The key comes first, is whole
  and quoted, and unlike bug 1's has its comma. None of NOTES.md's exceptions applies. With a space before
  `2020`, all three are rejected.
- What it did: row 1 is `malformed` with `"holds":0`, row 2 is inserted and row 3 is updated.
  `COMMIT b 1` stores order 2, and changes ann's country to `"DE"`.
- A stray value does the same, as in `{"email":"ann",0,"country":"GB"}`, though a stray `null` doesn't.
  If the customer is new, her order is listed as a root cause of its own, with `missing_reference`.

### For the owner to decide

These follow from what README.md or NOTES.md says, so they aren't counted as bugs. Each could hurt a user.

6. **About 40 MB of ordinary rows fill the "512 MiB" quota, and records can't be deleted.** Batches of
   50,000 rows with 14 short columns, 10 MB each, committed four times. For the fifth, `STATUS` said
   50,000 inserted, and then `COMMIT` got `ERR limit`. No command shows how much room is left. Is a little
   over 200,000 such records enough for an account?
7. **On a small machine, one account's staging stops everyone's writes.** With `STET_MEMORY=512M`, 22
   staged batches of 16 MB in two accounts, 20 of them in one, made a third account's `OPEN` get
   `ERR failed`, until some were discarded. With `1G`, once 300,000 of the rows above were stored, `STATUS`
   worked but each full `COMMIT` reset the connection with no reply. Nothing was lost. Should README.md
   say how much memory the limits need?
8. **Two rows on one line hold back only the first one's dependents,** as when a file with no final
   newline is joined to another. After
   `customers {"email":"bo","country":"GB"}customers {"email":"ann","country":"GB"}`, an order for bo is
   held back, but one for the stored ann is committed. Does that count as a repeated key?
9. **A misspelled key column holds nothing back.** `customers {"Email":"ann"}` is a `missing_value`, and an
   order for the stored ann is inserted. An export's wrong heading would do that to all of its rows.
10. **Duplicates that would make the same new record can conflict.** `customers {"email":"cy","country":"GB"}`
    and the same row with `"name":""` are both rejected, and so are her orders. No rule but a default
    cures it. Should a blank and a column that's left out agree, for a new record?
11. **A caseless key merges "Weiß" and "Weiss".** Loaded in separate batches, the second is `updated`,
    and overwrites the first one's values. Is that right for keys that are names?

### What else was tried, with nothing wrong

- 30 kills just after a rewrite of the log began, with three accounts committing and reading at once. No
  confirmed commit was lost or torn, and no page mixed two commits. Six shutdowns during a commit each
  gave a true reply.
- Accounts at their quota, updates that rewrite 500 MB, and restarts after them, which took up to 8 s.
  Commits that run out of memory or of file space changed nothing, and the server started again.
- A data folder that's a link, that's removed or has its files replaced while in use, or has one byte
  changed. The link works, writes are refused after the next two, and the last stops the server starting.
- Data from two early versions, 6de33fe and a103df9, with open and committed batches.
- 150 uploads at the byte limit with mixed and split line endings, a client that closes its sending side,
  and 50,000 pipelined `SEND`s, `REPAIR`s or `GET`s, which each took under 15 s.
- Seven large commits at once, reads during another account's commit, 900 silent strangers, 200 wrong
  tokens, odd definitions, 54 odd values across a restart, and 32 damaged rows, apart from those above and
  more like bug 1.
- Keys nested through all 100 tables load and can be read. A reference to the last of them is `malformed`,
  at 101 levels of JSON, which no real user is likely to meet.
