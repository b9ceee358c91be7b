// The staging area: each account's batches, with their rows as they were sent and their rules.
import server/store
import ./cleaning { ColumnRule, Rules, SentRule }
import ./defaults { Readings }
import ./plan { Outcome }
import ./refusal { Refusal }
import ./revisions { Revisions }
import ./rows { Line, Reader }
import ./schema { Schema }

pub const max_rows = 50_000
pub const max_bytes = 16 << 20
const max_rule_bytes = 1 << 20
const max_batches = 20

// Clients number a batch's rows from 1. Everything that's stored uses indexes, from 0.
pub type RowNumber = Int where 1 <= it

pub data Batch { rows: Size = 0, bytes: Size = 0, is_committed: Bool = false, rule_bytes: Size = 0 }

// What a commit did with each row. It's kept because the records move on.
data Report { outcomes: List<Outcome> }

pub type Batches {
  batches: store.Table<(Text, Text), Batch> = store.Table(),    // by account and name
  lines: store.Table<(Text, Text, Int), Line> = store.Table(),  // and then by index
  reports: store.Table<(Text, Text), Report> = store.Table(),
  rules: store.Table<(Text, Text, Text, Text), SentRule> = store.Table(),  // by table and column
  pub revisions: Revisions = Revisions.new(),
}

pub Batches is store.Tables

pub fn Batches.new() -> Batches { Batches {} }

// What claims know of a batch. These don't go through the lookups that the code uses.
pub spec fn Batches.stored(self, account: Str, name: Str) -> Batch? {
  @batches.row((account, name))
}

pub spec fn Batches.stored_line(self, account: Str, name: Str, index: Int) -> Line? {
  if 0 <= index <= Int.max_value() { @lines.row((account, name, index)) } else { none }
}

pub spec fn Batches.stored_report(self, account: Str, name: Str) -> List<Outcome>? {
  @reports.row((account, name))?.outcomes
}

pub spec fn Batches.stored_rule(
  self,
  account: Str,
  name: Str,
  table: Str,
  column: Str,
) -> SentRule? {
  @rules.row((account, name, table, column))
}

// How many rows have been sent to a batch.
pub spec fn Batches.sent(self, account: Str, name: Str) -> Int {
  @stored(account, name)?.rows else 0
}

pub spec fn Batches.count(self, account: Str) -> Int { @batches.count_in(:under(account)) }

pub spec fn Batches.has_same_lines(self, other: Batches, account: Str, name: Str) -> Bool {
  every i: Int {
    identical(@stored_line(account, name, i), other.stored_line(account, name, i))
  }
}

pub spec fn Batches.has_same_rules(self, other: Batches, account: Str, name: Str) -> Bool {
  every table: Text {
    every column: Text {
      identical(
        @stored_rule(account, name, table, column),
        other.stored_rule(account, name, table, column),
      )
    }
  }
}

pub spec fn Batches.has_same_batch(self, other: Batches, account: Str, name: Str) -> Bool {
  identical(@stored(account, name), other.stored(account, name))
    and identical(@stored_report(account, name), other.stored_report(account, name))
    and @has_same_lines(other, account, name)
    and @has_same_rules(other, account, name)
}

// Every batch but this one is as it was.
pub spec fn Batches.differs_only_in(self, before: Batches, account: Str, name: Str) -> Bool {
  every owner: Text {
    every other: Text {
      (owner == account and other == name) or @has_same_batch(before, owner, other)
    }
  }
}

// A batch has a line for each row that was sent, and once it's committed, an outcome too. There are
// no other lines or outcomes, and no rule without its batch.
pub spec fn Batches.is_valid(self) -> Bool {
  (every key: (Text, Text, Int) {
    (@lines.row(key) is not none) == (0 <= key.2 < @sent(key.0, key.1))
  })
    and (every key: (Text, Text, Text, Text) {
      @rules.row(key) is none or @stored(key.0, key.1) is not none
    })
    and every key: (Text, Text) {
      match @reports.row(key) {
        some(report) => @batches.row(key) is some(batch)
          and batch.is_committed
          and report.outcomes.size == batch.rows
        none => @batches.row(key)?.is_committed != true
      }
    }
}

pub fn Batches.get(self, account: Str, name: Str) -> Batch {
  @batches.get((account, name))
    else fail Refusal { code: :missing, message: "there's no batch {name}" }
}

pub fn Batches.get_open(self, account: Str, name: Str) -> Batch {
  batch = @get(account, name)
  if batch.is_committed {
    fail Refusal { code: :committed, message: "{name} has been committed" }
  }

  batch
}

// Returns none unless the batch has been committed.
pub fn Batches.report(self, account: Str, name: Str) -> List<Outcome>? {
  @reports.get((account, name))?.outcomes
}

pub fn Batches.list(self, account: Str) -> List<(Text, Batch)> {
  claim result.size == @count(account)
  claim every i in 0..result.size {
    every j in 0..i { result[j].0 < result[i].0 }
  }

  claim every (name, batch) in result { identical(@stored(account, name), some(batch)) }
  claim every name: Text {
    if @stored(account, name) is some(batch) { result.has((name, batch)) }
  }

  @batches.keys_in(:under(account))
    .map(key => (key.1, @batches.get(key) else panic("it was just listed")))
}

pub fn Batches.line(self, account: Str, name: Str, row: RowNumber) -> Line {
  @lines.get((account, name, row - 1))
    else fail Refusal { code: :missing, message: "there's no row {row}" }
}

// Returns a batch's rules, by table and then column.
pub fn Batches.list_rules(self, account: Str, name: Str) -> List<ColumnRule> {
  claim succeeds == (@stored(account, name) is not none)
  claim if succeeds {
    every i in 0..result.size {
      every j in 0..i {
        (result[j].table, result[j].column) < (result[i].table, result[i].column)
      }
    }
  }

  claim if succeeds {
    every item in result {
      identical(@stored_rule(account, name, item.table, item.column), some(item.sent))
    }
  }

  claim every table: Text {
    every column: Text {
      if succeeds and @stored_rule(account, name, table, column) is not none {
        any item in result { item.table == table and item.column == column }
      }
    }
  }

  _ = @get(account, name)
  @rules.keys_in(:under((account, name))).map(key => {
    ColumnRule {
      table: key.2,
      column: key.3,
      sent: @rules.get(key) else panic("it was just listed"),
    }
  })
}

pub fn Batches.parse_rows(self, account: Str, name: Str, schema: Schema) -> Readings {
  claim succeeds == (@stored(account, name) is not none)
  claim if succeeds { result.plain.size == @sent(account, name) }
  claim if succeeds and @is_valid() {
    every i in 0..result.plain.size {
      @stored_line(account, name, i) is some(line)
        and identical(result.at(i), Reader(schema, Rules(@list_rules(account, name))).parse(line))
    }
  }

  batch = @get(account, name)
  rules = Rules(@list_rules(account, name))
  reader = Reader(schema, rules)
  var parsed = Readings.new()
  for stored in @lines.all().under((account, name)) {
    invariant if @is_valid() {
      every key: (Text, Text, Int) {
        (_rest.rows_left().get(key) is not none)
          == (key.0 == account and key.1 == name and parsed.plain.size <= key.2 < batch.rows)
      }
    }

    // So the walk gives the lines in the order of their indexes, and skips none.
    invariant if @is_valid() {
      every i in 0..parsed.plain.size {
        @stored_line(account, name, i) is some(line) and identical(parsed.at(i), reader.parse(line))
      }
    }

    spec next: (Text, Text, Int) = (account, name, parsed.plain.size)
    prove if @is_valid() {
      stored.key().0 == account
        and stored.key().1 == name
        and parsed.plain.size <= stored.key().2 < batch.rows
    }

    prove if @is_valid() { @lines.row(next) is not none }
    prove if @is_valid() { stored.key() == next }
    parsed.push(reader.parse(stored.value()))
  }

  if parsed.plain.size != batch.rows { panic("every row that was sent is staged") }
  parsed
}

pub fn Batches.open(edit self, account: Str, name: Str) {
  claim if succeeds { @stored(account, name) == Batch {} }
  claim if succeeds {
    (old self).stored(account, name) is none and identical(@rules, old @rules)
  }

  claim @differs_only_in(old self, account, name)
  claim if succeeds { @revisions.advances((old self).revisions, account, name) }
  claim if succeeds and (old self).is_valid() { @is_valid() }

  if @batches.has((account, name)) {
    fail Refusal { code: :exists, message: "there's already a batch {name}" }
  }

  if @batches.count_under(account) >= max_batches {
    fail Refusal { code: :limit, message: "an account may have {max_batches} batches" }
  }

  @batches.insert((account, name), Batch {})
  @revisions.advance_batch(account, name)
}

// Adds rows to the end. The client says where that is, so that a retry can't add them twice.
pub fn Batches.append(edit self, account: Str, name: Str, first: RowNumber, lines: [Line]) {
  claim if succeeds {
    first == (old self).sent(account, name) + 1 and @sent(account, name) == first - 1 + lines.size
  }

  claim if succeeds {
    every i in 0..@sent(account, name) {
      @stored_line(account, name, i)
        == if i < first - 1 {
          (old self).stored_line(account, name, i)
        } else {
          some(lines[i - (first - 1)])
        }
    }
  }

  claim @differs_only_in(old self, account, name)
  claim if succeeds { @revisions.advances((old self).revisions, account, name) }
  claim if succeeds and (old self).is_valid() { @is_valid() }

  batch = @get_open(account, name)
  if first != batch.rows + 1 {
    fail Refusal { code: :position, message: "the next row is {batch.rows + 1}" }
  }

  @resize(account, name, batch.rows + lines.size, batch.bytes + lines.sum(line => line.size()))
  spec resized = self
  for i, line in lines {
    invariant identical(self, Batches { ..resized, lines: @lines })
    invariant every key: (Text, Text, Int) {
      if key.0 == account and key.1 == name and batch.rows <= key.2 < batch.rows + i {
        @lines.row(key) == lines[key.2 - batch.rows]
      } else {
        identical(@lines.row(key), resized.lines.row(key))
      }
    }

    @lines.insert((account, name, batch.rows + i), line)
  }
}

pub fn Batches.repair(edit self, account: Str, name: Str, row: RowNumber, line: Line) {
  claim @sent(account, name) == (old self).sent(account, name)
  claim if succeeds {
    every i in 0..@sent(account, name) {
      @stored_line(account, name, i)
        == if i == row - 1 { some(line) } else { (old self).stored_line(account, name, i) }
    }
  }

  claim @differs_only_in(old self, account, name)
  claim if succeeds { @revisions.advances((old self).revisions, account, name) }
  claim if succeeds and (old self).is_valid() { @is_valid() }

  batch = @get_open(account, name)
  replaced = @line(account, name, row)
  @resize(account, name, batch.rows, batch.bytes - replaced.size() + line.size())
  @lines.put((account, name, row - 1), line)
}

// Replaces a column's rule, or removes it if `sent` is none.
pub fn Batches.set_rule(
  edit self,
  account: Str,
  name: Str,
  table: Str,
  column: Str,
  sent: SentRule?,
) {
  claim if succeeds { @stored_rule(account, name, table, column) == sent }
  claim every other_table: Text {
    every other_column: Text {
      (other_table == table and other_column == column)
        or identical(
          @stored_rule(account, name, other_table, other_column),
          (old self).stored_rule(account, name, other_table, other_column),
        )
    }
  }

  claim if fails { identical(self, old self) }
  claim @differs_only_in(old self, account, name)
  claim if succeeds {
    identical(self, old self) or @revisions.advances((old self).revisions, account, name)
  }

  claim if succeeds and (old self).is_valid() { @is_valid() }

  batch = @get_open(account, name)
  key: (Text, Text, Text, Text) = (account, name, table, column)
  replaced = @rules.get(key)
  if replaced == sent { return }

  rule_bytes = batch.rule_bytes - (replaced?.size else 0) + (sent?.size else 0)
  if rule_bytes > max_rule_bytes {
    fail Refusal { code: :limit, message: "a batch's rules may take {max_rule_bytes} bytes" }
  }

  @batches.put((account, name), Batch { ..batch, rule_bytes })
  if sent is some(rule) { @rules.put(key, rule) } else { @rules.remove(key) }
  @revisions.advance_batch(account, name)
}

pub fn Batches.mark_committed(edit self, account: Str, name: Str, take outcomes: List<Outcome>) {
  claim if succeeds { identical(@stored_report(account, name), some(old outcomes)) }
  claim @sent(account, name) == (old self).sent(account, name)
  claim @has_same_lines(old self, account, name) and @has_same_rules(old self, account, name)
  claim @differs_only_in(old self, account, name)
  claim if succeeds and (old self).is_valid() and (old outcomes).size == @sent(account, name) {
    @is_valid()
  }

  @batches.put((account, name), Batch { ..@get_open(account, name), is_committed: true })
  @reports.insert((account, name), Report { outcomes })
  @revisions.advance_account(account)
}

pub fn Batches.discard(edit self, account: Str, name: Str) {
  claim @stored(account, name) is none
  claim @differs_only_in(old self, account, name)
  claim if succeeds { @revisions.advances((old self).revisions, account, name) }
  claim if succeeds and (old self).is_valid() { @is_valid() }

  _ = @get(account, name)
  @batches.remove((account, name))
  @reports.remove((account, name))
  _ = @lines.remove_range(:under((account, name)))
  _ = @rules.remove_range(:under((account, name)))

  // The batch's own count of changes has to go too, or one would be left for every name that was
  // ever used. Advancing the account's clears it, and a new batch of this name then can't repeat a
  // revision of this one, and be shown its review.
  @revisions.advance_account(account)
}

fn Batches.resize(edit self, account: Str, name: Str, row_count: Size, bytes: Size) {
  if row_count > max_rows or bytes > max_bytes { fail too_large() }
  @batches.put((account, name), Batch { ..@get(account, name), rows: row_count, bytes })
  @revisions.advance_batch(account, name)
}

pub fn too_large() -> Refusal {
  Refusal { code: :limit, message: "a batch may have {max_rows} rows and {max_bytes} bytes" }
}
