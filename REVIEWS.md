# Reviews

## 2027-01-07, at b6ccfa0

Two bugs were found, and neither is in defaults. Everything below was seen on the built server.

### Bugs

**1. A row that lacks a comma beside its key holds nothing back, so its dependents are committed.**
Define these tables, and commit `customers {"email":"ann","country":"FR"}`:

    DEFINE [{"name":"customers","key":["email"],"required":["country"],"columns":{"email":"caseless","country":"text","since":"date","name":"text"}},{"name":"orders","key":["id"],"columns":{"id":"int","customer":{"ref":"customers"},"total":"decimal"}}]

Then send these rows in a new batch:

    customers {"country":"GB" "email":"ann"}
    orders {"id":2,"customer":"ann"}
    customers {"email":"ann","country":"DE"}

- Right answer: all three are rejected, with row 1 as their root. Its key isn't damaged, repeated or cut
  off, and follows no unmatched quote or bracket, which are the only exceptions that NOTES.md gives. So
  rule 2 applies, and SPEC.md's "No committed row refers to a rejected one". With two commas in that
  place, instead of none, the row does hold others back.
- What it did: row 1 is `malformed` with `"holds":0`, row 2 is inserted and row 3 is updated. A commit
  that allows the rejection stores order 2.
- The same happens if the missing comma follows the key, as in `{"email":"ann" "country":"GB"}`. If the
  customer is new, her order is listed as a root cause of its own, with `missing_reference`.

**2. Paging through a full batch's rejections takes over two minutes.** Send 5,000 customers whose
`since` is `"05/13/2020"`, and 45,000 orders of 14 ordinary columns that refer to them, 13 MB in all.
All 50,000 are rejected. Then read `REJECTIONS b 100 after` to the end, with no other command between
the pages. That's the default page size.

- Right answer: a few seconds. SPEC.md makes this paging the client's ordinary work, nothing changes
  between the pages, and `STATUS` judges the whole batch in 0.3 s. Once the batch is committed, the same
  500 pages take 1.0 s.
- What it did: the 500 pages took 130 s. With pages of 1,000, the largest allowed, it took 13 s.

### For the owner to decide

README.md or NOTES.md names each of these gaps, so they aren't counted as bugs. Each could hurt a user.

1. **Next month's export loses a default, or is rejected.** This is NOTES.md's open question. With defaults
   for `country` and `since`, commit `customers {"email":"ann","name":"Ann","country":"","since":""}`. Load
   it again with the same rules, but with the name `"Ann B"`. It's a `missing_value`, and holds back her
   orders. Leave `country` out, and it's updated, and her `since` is cleared with no warning. Should a
   blank keep the stored value, in a column that has a default?
2. **A default can stop a null from clearing a stored value.** Commit
   `customers {"email":"bo","country":"FR","since":"2020-01-01"}` with no rules. In a batch where `since`
   has the default `"2020-01-01"`, send that row with `"since":null`. It's unchanged, and the date stays,
   though no default put it there. Is that acceptable, when defaults are "only for new records"?
3. **Common export damage hides a row's key.** Each of these is rejected, but an order for the stored `ann`
   is still inserted. Should the last two, whose keys are whole, hold it back?
   - `customers {"name":"5" disk","email":"ann"}` or `customers {"name":"C:\","email":"ann"}`
   - `customers {"country":"GB","email":"ann"`, which lacks only its brace
   - a good row after a byte-order mark, as on a Windows file's first line, which is `unknown_table`
4. **One account can keep the server busy for much longer than README.md's worst figure of 20 s.** Take a
   key of 100 text columns, each of which replaces `1` with 100 control characters, and nest it in 97
   tables' two-column keys. `STATUS` of 25,000 rows that refer to it took 169 s and 3.7 GB. That's
   contrived, but a commit judges the rows too, and every account's writes wait for a commit. Another
   account's `OPEN` waited 3.5 s for a commit of 99 defaults a row, which the quota then refused. Is it
   enough that accounts are trusted?
5. **Four accounts can stop everyone's uploads.** With eight slow `SEND`s each, another account's one-row
   `SEND` waited 60 s and got `ERR busy`. Is that still acceptable?

### What else was tried, with nothing wrong

- 9,600 drawn batches against a separate model, with rules, defaults, duplicates, keys within keys,
  reloads and restarts. The outcomes, the summaries' totals and the records all agreed.
- The edges of numbers, keys, defaults and row numbers, line breaks in names, and 24 kinds of damaged row,
  apart from those above. Each of 43,000 odd caseless keys was listed, and found again by `GET`.
- Rows of 16 MB, or of thousands of columns or accents, and 50,000 rows with 70 defaults, loaded twice.
- Another account's view, commands and uploads that were cut off, racing `SEND`s and `COMMIT`s, twelve
  kills around a commit, two servers on one folder, and data from the version before defaults.
- A data file cut in half. The store says so in its log, and starts without the later commits.
