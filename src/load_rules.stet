// The rules for loading a batch, written slowly and plainly for claims to use. None of this runs.
import ./plan { Outcome }
import ./records { Records }
import ./rows { Fault, Reading, Row }
import ./schema { Schema }
import ./values { RecordId }

pub spec fn describes(row: Row, id: RecordId) -> Bool { row is :valid(own, _) and own == id }

pub spec fn refers_to(row: Row, target: RecordId) -> Bool {
  row is :valid(_, cells) and any _, value in cells { value == :ref(target) }
}

// The rows for one record stand or fall together, so a row also depends on its duplicates.
pub spec fn depends_on(row: Row, other: Row) -> Bool {
  other.id() is some(id) and (refers_to(row, id) or row.id() == id)
}

// ## Defaults

// The row's record exists, and has the row's values and no others.
pub spec fn is_whole_record(row: Row, records: Records, account: Str) -> Bool {
  row is :valid(id, cells) and records.stored(account, id) is not none and every column: Text {
    records.value(account, id, column) == (cells.get(column) else :null)
  }
}

pub spec fn is_disputed(id: RecordId, batch: [Row]) -> Bool {
  any row in batch {
    any other in batch { row.id() == id and other.id() == id and row != other }
  }
}

// The row that's loaded for a line. `plain_rows` is its whole batch, as read without defaults.
pub spec fn chosen(reading: Reading, plain_rows: [Row], records: Records, account: Str) -> Row {
  filled = reading.filled else return reading.plain
  id = filled.id() else return reading.plain
  if records.stored(account, id) is none { return filled }
  if is_stored(reading.plain, records, account) and not is_disputed(id, plain_rows) {
    return reading.plain
  }

  if is_whole_record(filled, records, account) { filled } else { reading.plain }
}

// ## Faults

// Both rows could be read, and they describe the same record differently.
pub spec fn conflicts(row: Row, other: Row) -> Bool {
  row is :valid(id, cells)
    and other is :valid(other_id, other_cells)
    and id == other_id
    and cells != other_cells
}

// The row would make a new record, and leaves out this required column.
pub spec fn lacks(row: Row, column: Text, schema: Schema, records: Records, account: Str) -> Bool {
  row is :valid(id, cells)
    and records.stored(account, id) is none
    and not cells.has(column)
    and schema.tables.get(id.table) is some(table)
    and any required in table.required { required == column }
}

// This column refers to something that's neither stored nor described by any row of the batch.
pub spec fn dangles(row: Row, column: Text, batch: [Row], records: Records, account: Str) -> Bool {
  row is :valid(_, cells)
    and cells.get(column) is some(:ref(target))
    and records.stored(account, target) is none
    and every other in batch { other.id() != target }
}

// The row really has the fault that's reported.
pub spec fn is_real(
  fault: Fault,
  row: Row,
  batch: [Row],
  schema: Schema,
  records: Records,
  account: Str,
) -> Bool {
  if row is :invalid(_, found) { return fault == found }
  match fault {
    :conflict(other) => other < batch.size and conflicts(row, batch[other])
    :missing_value(column) => lacks(row, column, schema, records, account)
    :missing_reference(column) => dangles(row, column, batch, records, account)
    else => false
  }
}

// Something is wrong with the row itself, whatever becomes of the rows that it depends on.
pub spec fn has_fault(
  row: Row,
  batch: [Row],
  schema: Schema,
  records: Records,
  account: Str,
) -> Bool {
  row is :invalid(_, _)
    or (any other in batch { conflicts(row, other) })
    or (any column: Text { lacks(row, column, schema, records, account) })
    or any column: Text { dangles(row, column, batch, records, account) }
}

// ## What an accepted row does

// No earlier row describes the same record.
pub spec fn is_first(batch: [Row], i: Int) -> Bool {
  require 0 <= i < batch.size

  batch[i] is :valid(id, _) and every earlier in 0..i { not describes(batch[earlier], id) }
}

// The row's record exists, and has each of the row's values.
pub spec fn is_stored(row: Row, records: Records, account: Str) -> Bool {
  row is :valid(id, cells)
    and records.stored(account, id) is not none
    and every column, value in cells { records.value(account, id, column) == value }
}

pub spec fn effect_of(batch: [Row], i: Int, records: Records, account: Str) -> Outcome {
  require 0 <= i < batch.size

  if not is_first(batch, i) or is_stored(batch[i], records, account) { return :unchanged }
  if batch[i] is :valid(id, _) and records.stored(account, id) is none { return :inserted }
  :updated
}

// ## The whole batch

// A chain of at most `steps` dependencies goes from `row` to `root`.
pub spec fn leads_to(row: Row, root: Row, batch: [Row], steps: Int) -> Bool {
  decreases steps

  if identical(row, root) { return true }
  steps > 0 and any next in batch {
    depends_on(row, next) and leads_to(next, root, batch, steps - 1)
  }
}

// Each row has the outcome that the rules give it.
pub spec fn is_plan(
  outcomes: [Outcome],
  batch: [Row],
  schema: Schema,
  records: Records,
  account: Str,
) -> Bool {
  outcomes.size == batch.size and every i in 0..batch.size {
    (outcomes[i] is :faulty(_)) == has_fault(batch[i], batch, schema, records, account)
      and match outcomes[i] {
        :faulty(fault) => is_real(fault, batch[i], batch, schema, records, account)
        :held(_, root) => root < batch.size
          and outcomes[root] is :faulty(_)
          and any steps: Int { leads_to(batch[i], batch[root], batch, steps) }
        else => outcomes[i] == effect_of(batch, i, records, account) and every j in 0..batch.size {
          if depends_on(batch[i], batch[j]) { not outcomes[j].is_rejected() }
        }
      }
  }
}

// ## What a commit leaves

// An inserted or updated row describes this record.
pub spec fn is_written(id: RecordId, outcomes: [Outcome], batch: [Row]) -> Bool {
  require outcomes.size == batch.size

  any i in 0..batch.size {
    outcomes[i] is :inserted | :updated and describes(batch[i], id)
  }
}

// The row's record has the row's values, and its other columns are as they were.
pub spec fn is_merged(row: Row, before: Records, after: Records, account: Str) -> Bool {
  row is :valid(id, cells) and after.stored(account, id) is not none and every column: Text {
    after.value(account, id, column) == (cells.get(column) else before.value(account, id, column))
  }
}

// Each accepted row is in its record, and every other record of every account is as it was.
pub spec fn is_loaded(
  outcomes: [Outcome],
  batch: [Row],
  before: Records,
  after: Records,
  account: Str,
) -> Bool {
  outcomes.size == batch.size
    and (every i in 0..batch.size {
      outcomes[i].is_rejected() or is_merged(batch[i], before, after, account)
    })
    and every owner: Text {
      every id: RecordId {
        (owner == account and is_written(id, outcomes, batch))
          or identical(after.stored(owner, id), before.stored(owner, id))
      }
    }
}

// Following a plan never stores a reference that points at nothing.
pub proof fn loading_keeps_references(
  outcomes: [Outcome],
  batch: [Row],
  schema: Schema,
  before: Records,
  after: Records,
  account: Str,
) {
  require is_plan(outcomes, batch, schema, before, account)
  require is_loaded(outcomes, batch, before, after, account)
  claim if before.is_valid() { after.is_valid() }

  prove every owner: Text {
    every id: RecordId {
      if before.stored(owner, id) is not none { after.stored(owner, id) is not none }
    }
  }
}
