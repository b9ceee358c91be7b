# Staged Bulk Import

Bringing a new customer aboard means loading thousands of untidy rows that refer to one another. This
TCP server does that job. You send the rows, in any order, to a private *batch*. The server converts
their values, matches them to the records that it has stored, and resolves their references. It traces
each rejected row to its root cause, so that you can repair that and then commit the batch.

## Running it

Build the server and start it:

    stet build
    TOKENS=acme:change-me-0123456789 tmp/main --listen 127.0.0.1:7070 --data data

`TOKENS` lists `account:token` pairs, with commas between them. Each account has its own tables,
records and batches. There's no TLS, so use a tunnel on a network that you don't trust.

While it's running, paste this into bash in another terminal. It sends an order whose customer has a
bad date, lists the rejections, repairs the customer and commits:

```bash
exec 3<>/dev/tcp/127.0.0.1/7070
cat >&3 <<'END'
AUTH change-me-0123456789
DEFINE [{"name":"customers","key":["email"],"columns":{"email":"caseless","since":"date"}}]
DEFINE [{"name":"orders","key":["id"],"columns":{"id":"int","customer":{"ref":"customers"}}}]
OPEN jan
SEND jan 1 3
orders {"id":"007","customer":"ANN@example.com"}
customers {"email":" ann@example.com","since":"last May"}
customers {"email":"bo@example.com"}
STATUS jan
REJECTIONS jan
REPAIR jan 2 customers {"email":"ann@example.com","since":"2026/5/1"}
COMMIT jan
GET orders 7
END
timeout 1 cat <&3
```

After five lines of `OK`, it prints:

```
OK {"sent":3,"inserted":1,"updated":0,"unchanged":0,"rejected":2}
OK {"count":2,"more":false}
{"row":1,"outcome":"rejected","root":2,"cause":{"fault":"bad_value","column":"since","expected":"date"},"via":2,"line":"orders {\"id\":\"007\",\"customer\":\"ANN@example.com\"}"}
{"row":2,"outcome":"rejected","root":2,"cause":{"fault":"bad_value","column":"since","expected":"date"},"holds":1,"line":"customers {\"email\":\" ann@example.com\",\"since\":\"last May\"}"}
OK
OK {"sent":3,"inserted":3,"updated":0,"unchanged":0,"rejected":0}
OK {"key":7,"values":{"id":7,"customer":"ann@example.com"}}
```

To run the proofs and the tests, use `stet prove --thorough` and `stet test --thorough --scripts`.

## The protocol

[NOTES.md](NOTES.md) has the finer points that this section leaves out.

### Commands

A command is a line of UTF-8. The reply is `OK`, `OK json` or `ERR code message`, and
[refusal.stet](src/refusal.stet) explains the codes. A listing is `OK {"count":n,"more":…}` and then
n lines of JSON. For the next page, pass the last item's `row` or `key` as `after`.

| Command | What it does |
|-|-|
| `AUTH token` | Signs in. This has to be the first line |
| `DEFINE [table, …]` | Adds tables, which may refer to one another |
| `OPEN batch` | Starts an empty batch |
| `SEND batch first count` | Stages the next `count` lines, all or none. `first` has to be the batch's next row number, counting from 1, so a retry can't stage them twice |
| `STATUS batch` | Counts what a commit would do, or did |
| `REJECTIONS batch [limit [after]]` | Lists the rejected rows. `CAUSES` lists just the root causes, and `ROWS` lists every row |
| `SUMMARY batch [limit]` | Lists the root causes in groups. There's only a first page |
| `REPAIR batch number row` | Replaces a row |
| `CLEAN batch table column rule` | Sets how the batch reads a column, in place of any earlier rule. `{}` removes the rule |
| `RULES batch` | Lists all of the batch's rules, by table and then column |
| `COMMIT batch [allowed]` | Writes the accepted rows, unless more than `allowed` are rejected (0 by default). It's safe to repeat |
| `DISCARD batch` | Removes a batch. Any records that it committed stay |
| `GET table key` | Reads a record |
| `RECORDS table [limit [after]]` | Lists a table's records |
| `TABLES`, `BATCHES` | List the account's tables, or its batches |

### Tables and rows

A table has a `name`, `columns`, a `key` that lists its identifying columns, and optionally a list of
`required` ones. It can't be altered once it's defined, and its records can't be deleted.

A row is a table's name and a JSON object. Values are trimmed and may be quoted or not. A blank or a
null clears a column, unless the batch gives it a default, and a column that's left out keeps its value.
One byte-order mark at the start of a row is ignored, though it's still listed and counted in the row's
length.

| Column type | Accepts |
|-|-|
| `"text"` | Any text |
| `"caseless"` | Any text, which is case-folded before it's matched or stored |
| `"int"` | `7`, `"+007"` or `7.0`, within 64 bits |
| `"decimal"` | `"-.50"`, exactly and of any length, with no commas or exponent |
| `"bool"` | true, t, yes, y or 1, and false, f, no, n or 0, in either case |
| `"date"` | `"2026-05-01"` or `"2026/5/1"` |
| `{"ref":"table"}` | That table's key, which is an array if it has several columns |

Folding does more than make text lower case. "Weiß" and "Weiss" are both stored as "weiss", so they're
one key, and a later batch's row for either updates that record. Accents still count.

### Reviews and pages

To *review* a batch is to work out what a commit would do with each of its rows, given the records as
they are now. Each row would be inserted, updated, unchanged or rejected. `STATUS`, `SUMMARY` and
`COMMIT` review an open batch every time.

A page of `ROWS`, `REJECTIONS` or `CAUSES` always shows what a commit would do at that moment too. But
the server keeps the first page's review, and uses it for later pages, on any connection, until the batch
has a new *revision*. That happens when the batch changes, and when its account defines a table, commits
a batch or discards one. The server keeps one review for each batch, usually a few MB for a full one, and
keeps no new ones while it's short of memory.

### Rejections

A rejection gives its `root` row and that row's `cause`, which is one of these faults. A row that's only
held back also gives the row that it depends on (`via`), and a root says how many rows are traced to it
(`holds`).

| Fault | Meaning |
|-|-|
| `malformed` | The line isn't a table's name and a JSON object |
| `too_long` | The line is over 64 KiB, whatever else is wrong with it. It's listed with `"line":null` |
| `key_too_long` | The key's JSON is over 1 KiB |
| `unknown_table`, `unknown_column` | It hasn't been defined |
| `bad_value` | A value can't be read as its column's type |
| `missing_value` | An identifying or required column would be empty |
| `missing_reference` | No record has that key, and nor does any row of this batch whose key could be read |
| `conflict` | The row `with` describes the same record differently |

A summary groups the root causes by table, fault and column:

    {"table":"customers","fault":"bad_value","column":"since","roots":598,"holds":4907,"first":12}

`roots` counts the group's rows, `holds` the rows that are traced to them, and `first` is its lowest
row. `column` is null if the fault has none, and `table` is null for `malformed`, `too_long` and
`unknown_table`. The greatest `roots` plus `holds` comes first, and ties go to the lowest `first`.

### Damaged rows

A bad row holds back its dependents and its duplicates, even if it's malformed or too long, so long as
its table and key can be read. **If they can't, it holds nothing back,** since any choice of record
would be a guess. A row that meant to refer to it then uses the stored record, and can be committed,
or gets `missing_reference` if there's none.

One rule finds the key of a malformed or long row. An identifying value is read if it's whole and is
followed, spaces aside, by a comma, the closing brace, another quoted name with its colon, or the line's
end. No comma is needed before its name. So `{"country":"GB" "email":"ann"` is ann's row. The key isn't
read if any of its values:

- is cut off, or has anything else after it, as in `{"email":"ann` or `{"email":"ann" x"}`
- is an unquoted number just before the line's end, or before a comma and a digit, since `{"id":12` may
  have been 123, and `{"id":1,234}` may mean 1234
- is repeated, even if the repeat is cut off, or has a name that's misspelled or isn't quoted
- follows an unmatched quote or bracket. Quotes are paired from the left, apart from those after a
  backslash, so two stray ones match each other
- is inside another value, or belongs to a second row on the line

### Cleaning rules

A rule cleans a whole column, as in `CLEAN jan customers since {"order":"mdy","replace":{"N/A":null}}`.
It's a JSON object with any of these parts. Anything else gets `ERR rule`, and changes nothing.

| Part | For | What it does |
|-|-|-|
| `"replace":{"N/A":null,"tbc":"0"}` | Any column | Reads a value that matches a name as that null or string, of up to 100 bytes. It compares trimmed text, quoted or not, as `caseless` does, so `7` doesn't match `007`. No name may be blank or match another. This happens once, before the other parts |
| `"order":"mdy"` or `"dmy"` | A date | Also accepts month and day in that order, and then a four-digit year, with two slashes, dashes or dots |
| `"point":"."` or `","` | An int or decimal | Sets the decimal mark of quoted numbers. The other mark may group the whole part in threes, unless that starts with 0 |
| `"unit":"$"` | An int or decimal | May stand once, after the number or between any sign and the digits, with or without one space. It's 1 to 8 characters, with no digit, space, sign, dot or comma |
| `"default":"GB"` | Any column but an identifying one | Stands in for a new record's value that's left out, blank, null or made null by this `replace`. It's a string of up to 100 bytes that isn't blank. It's read as a replacement is, so the other parts and a referenced key's rules apply to it, but this `replace` doesn't. If it can't be read, each row that gets it is a `bad_value` |

Rules apply to a batch's rows whenever those were sent or repaired, and go when it's discarded. Rows are
judged on their cleaned values, but are listed and their bytes counted as they were sent. An identifying
column's rule applies wherever the batch spells that key: in a malformed or long row, and in every
reference, after the reference's own `replace`. `GET` and `RECORDS` use no rules. A batch's rules may
total 1 MiB as they were sent, and a `CLEAN` that would pass that gets `ERR limit`.

### Defaults

In a column that has a default, a value that's left out, blank, null or made null by the column's
`replace` is a *gap*. A new record gets the default there. A stored record keeps what it has, even if
that's nothing, as if the row left the column out. To clear such a column, use a batch with no default
for it.

## Limits

A batch may have 50,000 rows and 16 MiB. Every row's whole length counts, apart from its line ending,
even if it's `too_long`. A `SEND` or `REPAIR` that would pass those limits gets `ERR limit` and changes
nothing, and the connection stays open. A command's own line may have 128 KiB.

An account may have 20 batches, 100 tables of 100 columns, and a quota of 512 MiB of records. The quota
measures roughly the memory that records take, since they're kept there as well as on disk. A record
counts as its text, plus 256 bytes, plus 128 for each column that its rows gave. So **the quota holds a
little over 200,000 rows of 14 short columns,** which is only about 40 MB as they're sent. Four full
batches of those are committed, and the fifth gets `ERR limit` at `COMMIT`. The server then uses about
700 MB. `STATUS` gives no warning of the quota, and no command shows how much is left.

Once this version has written to a data folder, a version without defaults may refuse to open it.

## Speed and memory

A full batch of ordinary rows takes about 0.1 s to review and 0.3 s to commit, and its 500 pages take
about a second. One with two million references takes 3 s and over 1 GB to commit. Every account's writes
wait during a commit.

Replacements and defaults can make a batch much larger than it was sent, and that size isn't limited.
Replacements that turn eight million key parts into 100 control characters each take 18 s and 10 GB to
review or commit. Giving each of 50,000 rows 99 defaults of 100 letters takes 4 s and 2 GB to review. If
they're references of 100 control characters, it takes 20 s and 10 GB to review or commit. The quota on
records then refuses either of those two commits.

**Accounts are trusted not to abuse the server,** since a contrived batch can take much longer than any
of those. In one, a key of 100 columns had each part replaced by 100 control characters, and was nested
in the keys of 97 more tables. Reviewing 25,000 rows that referred to it took 169 s and 3.7 GB.

## What's proved

The proofs start once a line has been read as a row. Reading it is only tested: converting its values,
applying its rules, finding and filling its gaps, and refusing a blank in a required column.

These are proved of any batch:

- **Every row is counted.** A batch holds exactly the lines that were sent and repaired, and the four
  counts of `STATUS` and `COMMIT` add up to their number. If nothing comes between them, `COMMIT`
  reports what `STATUS` foretold, and `STATUS` then repeats it.
- **A summary counts every rejected row.** The `roots` of all its groups add up to the faulty rows, and
  their `roots` and `holds` to the rejected ones. Which group a row is in, and the groups' order and
  page, are only tested.
- **Rejections are real.** A row is faulty exactly when it can't be read, conflicts with another,
  leaves a required column out of a new record, or refers to nothing. The fault that's named is one
  that it has. Any other row is held back exactly when its references or duplicates lead to a faulty
  one, and they do lead to the root that's named.
- **A row over 64 KiB is rejected as `too_long`,** whatever else is wrong with it.
- **The other outcomes mean what they say.** A record's first row is inserted if the record is new,
  and updated if one of its values differs. Every other accepted row is unchanged.
- **A commit stores just the accepted rows.** Their values are then in their records, and no other column
  or record has changed. Repeating a commit changes nothing, and no other command changes a record.
- **A commit is refused only for too many rejections or for the quota,** unless the server itself fails.
  How records are measured for the quota is only tested.
- **No accepted row refers to a rejected one whose key was read,** and no stored reference points at
  nothing.
- **Defaults are written only to new records, and a gap clears nothing.** A new record gets its row's
  values, with the defaults filled in. A stored record gets its row's values with the gaps left out,
  and keeps all of its others. Telling which values are gaps is only tested.
- **A second load changes nothing,** if it has the same rules and defaults, and nothing comes between the
  two. It rejects the same rows, finds the rest unchanged and writes nothing.
- **Order doesn't matter.** The same rows in any order have the same ones rejected, get the same
  counts, and leave the same values in the same records. Order decides which of a record's duplicates
  counts as writing it. The proof doesn't cover which cause is reported, or the quota.

These are proved of every command:

- **Accounts are private.** A command runs as the account that signed in. Its reply doesn't depend on
  another account's tables, batches or records, and it never changes them.
- **A command changes only what it names.** The account's other batches stay as they were, only `SEND`,
  `REPAIR` and `DISCARD` change a batch's lines, only `CLEAN` and `DISCARD` change its rules, and a table
  never changes once it's defined.
- **A change that could alter a batch's outcomes gives it a new revision,** and no revision comes back
  while the server runs. If its revision is the same, so are its outcomes.
- **A kept review is used only for its own account, batch and revision.** It holds that batch's outcomes
  as they were at that revision, so a query's reply is the same whichever reviews are kept. One step of
  this isn't proved, and it's named below.
- **A rule stays in its place.** A new batch has none. `CLEAN` changes no other column's rule and no other
  batch's outcomes, and changes nothing if it's refused. Giving a rule to a column that had none, and then
  removing it, leaves every query's reply as it was. That `{}` means removal is only tested.

[load_rules.stet](src/load_rules.stet) states the rules, and [promises.stet](src/promises.stet),
[default_promises.stet](src/default_promises.stet) and [privacy.stet](src/privacy.stet) have the proofs
that compare two runs.

### Where the proofs stop

- They're about calls that return, so they don't rule out a panic. They take the store's word for what
  its tables do, and suppose that the data was written by these commands, starting from an empty store.
- They don't cover checking a token, taking a command and its lines from the connection, or writing a
  reply as JSON. Nor do they say that a row which "can't be read" deserved its fault.
- A rejected row holds others back by the key that was read from it, and finding that key is only tested.
  If none is found, a row that meant to refer to it may be committed, and use the stored record.
- They suppose that the state from which a kept review was worked out is the store's present one or an
  earlier one. That rests on the store handing out its states in order, and on reviews not outlasting the
  process, neither of which can be proved here. It's only tested, with races and restarts.
- A refusal may come after some writes, as the quota's does. The store then discards the whole change.
- Accounts share a machine. So `ERR busy`, `ERR failed`, `ERR unsure` and how long a reply takes can
  depend on what others are doing.

### Checked at run time

Every change to the store is refused if it removes a record, or leaves a reference pointing at nothing.

### Only tested

- Two slow models check loading from the rows' text to the records. One has
  [linked tables](src/linked_model.tests), keys of several columns, references inside keys and repairs,
  and reads the commands' replies. Both draw rows that are too long. Their generated batches also check
  that a second load, or another order, reports the same causes.
- [Drawn rules and rows](src/by_hand.tests) check that a batch with rules loads as it would if each value
  had been rewritten by hand, through chains of keys and in malformed and long rows.
- [Drawn defaults](src/defaults.tests) check that a batch loads as it would if they had been typed into
  its new records' rows, and its stored records' gaps left out. They also check that in a column with
  a default, a stored value changes only to one that a row gave.
- Generated commands check, through the whole server, that an account's replies are the same whatever
  another does.
- Generated changes, races and failures check that no page is out of date, and
  [test/paging.py](test/paging.py) checks that reviews are kept, by timing each listing. That memory doesn't grow with the
  pages was only measured by hand.
- Generated damage checks that a bad row keeps its key just when the rule for that says so, and never
  takes another's when it's cut off.
  Generated lengths check, through the whole server, that a bad row of any length holds rows back.
- [Examples and simulations](src/scenes) cover signing in, parsing, type conversion, table definitions, which rules
  are refused, which of several faults is blamed, the replies' text and paging, limits and the quota,
  that a refused `SEND` stages nothing and runs none of its rows, and that a commit or a rule is whole or
  absent and survives races and crashes.
- [test/largest.py](test/largest.py) runs the largest batches, the longest rows, the costliest keys and
  the most rules through the built server, and [slow/most_defaults.py](slow/most_defaults.py), which the
  gate doesn't run, the most defaults. The memory that it takes to refuse a long line, or to expand
  replacements and defaults, was only measured by hand.

## The source

A line goes through `rows` (with `values`, `cleaning`, `keys`, `schema` and `salvage`), then `defaults`
and `plan` (with `duplicates` and `holds`), and into `records`. `batches` is the staging area, and `state`
ties those together in a commit. `talk` handles a connection, using `protocol`, `commands`, `summary`,
`replies` and `turns`. `reviews` keeps a review between pages, and `revisions` tells when it's out of date.
`load_rules`, `promises`, `default_promises`, `privacy` and `plan_privacy` are only for proofs, and never
run.

The tests that run the whole server are in src/main.tests and src/scenes/. The scripts in test/ and slow/
run the built one, through [test/harness.py](test/harness.py).
