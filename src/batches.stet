// The staging area: each account's batches, and their rows as they were sent.
import server/store
import ./plan { Outcome }
import ./refusal { Refusal }
import ./rows { Line, Row }
import ./schema { Schema }

pub const max_rows = 50_000
pub const max_bytes = 16 << 20
const max_batches = 20

// Clients number a batch's rows from 1. Everything that's stored uses indexes, from 0.
pub type RowNumber = Int where 1 <= it

pub data Batch { rows: Size = 0, bytes: Size = 0, is_committed: Bool = false }

// What a commit did with each row. It's kept because the records move on.
data Report { outcomes: List<Outcome> }

pub type Batches {
  batches: store.Table<(Text, Text), Batch> = store.Table(),    // by account and name
  lines: store.Table<(Text, Text, Int), Line> = store.Table(),  // and then by index
  reports: store.Table<(Text, Text), Report> = store.Table(),
}

pub Batches is store.Tables

pub fn Batches.new() -> Batches { Batches {} }

pub fn Batches.get(self, account: Str, name: Str) -> Batch {
  @batches.get((account, name))
    else fail Refusal { code: :missing, message: "there's no batch {name}" }
}

fn Batches.get_open(self, account: Str, name: Str) -> Batch {
  batch = @get(account, name)
  if batch.is_committed {
    fail Refusal { code: :committed, message: "{name} has been committed" }
  }

  batch
}

// Returns none unless the batch has been committed.
pub fn Batches.report(self, account: Str, name: Str) -> List<Outcome>? {
  @reports.get((account, name))?.outcomes
}

pub fn Batches.list(self, account: Str) -> List<(Text, Batch)> {
  @batches.all().under(account).map(row => (row.key().1, row.value()))
}

pub fn Batches.line(self, account: Str, name: Str, row: RowNumber) -> Line {
  @lines.get((account, name, row - 1))
    else fail Refusal { code: :missing, message: "there's no row {row}" }
}

pub fn Batches.parse_rows(self, account: Str, name: Str, schema: Schema) -> List<Row> {
  batch = @get(account, name)
  parsed = @lines.all().under((account, name)).map(stored => rows.parse(schema, stored.value()))
  if parsed.size != batch.rows { panic("every row that was sent is staged") }
  parsed
}

pub fn Batches.open(edit self, account: Str, name: Str) {
  if @batches.has((account, name)) {
    fail Refusal { code: :exists, message: "there's already a batch {name}" }
  }

  if @batches.count_under(account) >= max_batches {
    fail Refusal { code: :limit, message: "an account may have {max_batches} batches" }
  }

  @batches.insert((account, name), Batch {})
}

// Adds rows to the end. The client says where that is, so that a retry can't add them twice.
pub fn Batches.append(edit self, account: Str, name: Str, first: RowNumber, lines: [Line]) {
  batch = @get_open(account, name)
  if first != batch.rows + 1 {
    fail Refusal { code: :position, message: "the next row is {batch.rows + 1}" }
  }

  @resize(account, name, batch.rows + lines.size, batch.bytes + lines.sum(line => line.size()))
  for i, line in lines { @lines.insert((account, name, batch.rows + i), line) }
}

pub fn Batches.repair(edit self, account: Str, name: Str, row: RowNumber, line: Line) {
  batch = @get_open(account, name)
  replaced = @line(account, name, row)
  @resize(account, name, batch.rows, batch.bytes - replaced.size() + line.size())
  @lines.put((account, name, row - 1), line)
}

pub fn Batches.mark_committed(edit self, account: Str, name: Str, take outcomes: List<Outcome>) {
  @batches.put((account, name), Batch { ..@get_open(account, name), is_committed: true })
  @reports.insert((account, name), Report { outcomes })
}

pub fn Batches.discard(edit self, account: Str, name: Str) {
  _ = @get(account, name)
  @batches.remove((account, name))
  @reports.remove((account, name))
  _ = @lines.remove_range(:under((account, name)))
}

fn Batches.resize(edit self, account: Str, name: Str, row_count: Size, bytes: Size) {
  if row_count > max_rows or bytes > max_bytes { fail too_large() }
  @batches.put((account, name), Batch { rows: row_count, bytes })
}

pub fn too_large() -> Refusal {
  Refusal { code: :limit, message: "a batch may have {max_rows} rows and {max_bytes} bytes" }
}
