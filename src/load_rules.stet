// The rules for loading a batch, written slowly and plainly for claims to use. None of this runs.
import ./duplicates { Groups }
import ./plan { Outcome }
import ./records { Records }
import ./rows { Fault, Reading, Row }
import ./schema { Schema }
import ./values { Cells, RecordId }

pub spec fn describes(row: Row, id: RecordId) -> Bool { row is :valid(own, _) and own == id }

pub spec fn refers_to(row: Row, target: RecordId) -> Bool {
  row is :valid(_, cells) and any _, value in cells { value == :ref(target) }
}

// The rows for one record stand or fall together, so a row also depends on its duplicates.
pub spec fn depends_on(row: Row, other: Row) -> Bool {
  other.id() is some(id) and (refers_to(row, id) or row.id() == id)
}

// ## Defaults

// The row's record exists, and has the row's values and no others.
pub spec fn is_whole_record(row: Row, records: Records, account: Str) -> Bool {
  row is :valid(id, cells) and records.stored(account, id) is not none and every column: Text {
    records.value(account, id, column) == (cells.get(column) else :null)
  }
}

// Two readable rows describe this record differently.
pub spec fn is_disputed(id: RecordId, batch: [Row]) -> Bool {
  any row in batch {
    any other in batch { describes(row, id) and conflicts(row, other) }
  }
}

// A readable row for this record has a value, or a blank that isn't a gap, in this column.
pub spec fn is_given(id: RecordId, column: Text, batch: [Row]) -> Bool {
  any row in batch {
    row is :valid(own, cells) and own == id and cells.has(column)
  }
}

// The column is a gap whose default is stored, and a duplicate has a value for it.
pub spec fn is_shared(
  reading: Reading,
  column: Text,
  plain_rows: [Row],
  records: Records,
  account: Str,
) -> Bool {
  reading.plain is :valid(_, own)
    and reading.filled is some(:valid(id, filled))
    and not own.has(column)
    and is_given(id, column, plain_rows)
    and filled.get(column) == records.value(account, id, column)
}

// A stored record's row keeps its own columns, and those that are shared.
spec fn kept_columns(
  reading: Reading,
  plain_rows: [Row],
  records: Records,
  account: Str,
) -> [Text] {
  :valid(_, own) = reading.plain else return []
  some(:valid(_, filled)) = reading.filled else return []
  filled.keys().filter(column => {
    own.has(column) or is_shared(reading, column, plain_rows, records, account)
  })
}

// The row that's loaded for a line. `plain_rows` is its whole batch, with the gaps left out.
pub spec fn chosen(reading: Reading, plain_rows: [Row], records: Records, account: Str) -> Row {
  filled = reading.filled else return reading.plain
  id = filled.id() else return reading.plain
  if records.stored(account, id) is none { return filled }
  if not is_disputed(id, plain_rows) { return reading.plain }
  :valid(_, cells) = filled else return reading.plain
  :valid(id, values.keep_columns(cells, kept_columns(reading, plain_rows, records, account)))
}

// Neither the order of a batch nor any other record decides which row is loaded.
pub proof fn is_chosen_alike(
  reading: Reading,
  plain_rows: [Row],
  other_rows: [Row],
  records: Records,
  other: Records,
  account: Str,
) {
  require is_permutation(plain_rows, other_rows)
  claim if reading.filled?.id() is not some(id)
      or identical(records.stored(account, id), other.stored(account, id)) {
    identical(
      chosen(reading, plain_rows, records, account),
      chosen(reading, other_rows, other, account),
    )
  }

  if reading.filled is some(:valid(id, _))
      and identical(records.stored(account, id), other.stored(account, id)) {
    prove is_disputed(id, plain_rows) == is_disputed(id, other_rows)
    prove every column: Text {
      is_given(id, column, plain_rows) == is_given(id, column, other_rows)
    }

    prove identical(
      kept_columns(reading, plain_rows, records, account),
      kept_columns(reading, other_rows, other, account),
    )
  }
}

// A stored record's row has its own values, and besides those only some that the record has.
pub proof fn stored_row_is_chosen(
  reading: Reading,
  id: RecordId,
  plain_rows: [Row],
  records: Records,
  account: Str,
) {
  require if reading.filled is some(row) { rows.fills(row, reading.plain) }
  require plain_rows.has(reading.plain),
    reading.plain.id() == id,
    records.stored(account, id) is not none
  claim if chosen(reading, plain_rows, records, account) is :valid(_, cells) {
    reading.plain is :valid(_, own) and every column: Text {
      cells.get(column)
        == if is_shared(reading, column, plain_rows, records, account) {
          some(records.value(account, id, column))
        } else {
          own.get(column)
        }
    }
  }

  claim if reading.plain is :valid(_, _) {
    describes(chosen(reading, plain_rows, records, account), id)
  }

  if reading.filled is some(:valid(_, _)) and reading.plain is :valid(_, own) {
    spec kept = kept_columns(reading, plain_rows, records, account)
    prove every column: Text {
      kept.has(column)
        == (own.has(column) or is_shared(reading, column, plain_rows, records, account))
    }

    prove every column: Text {
      if is_shared(reading, column, plain_rows, records, account) { is_disputed(id, plain_rows) }
    }
  }
}

// ## Faults

// Both rows could be read, and they describe the same record differently.
pub spec fn conflicts(row: Row, other: Row) -> Bool {
  row is :valid(id, cells)
    and other is :valid(other_id, other_cells)
    and id == other_id
    and cells != other_cells
}

// The row would make a new record, and leaves out this required column.
pub spec fn lacks(row: Row, column: Text, schema: Schema, records: Records, account: Str) -> Bool {
  row is :valid(id, cells)
    and records.stored(account, id) is none
    and not cells.has(column)
    and schema.tables.get(id.table) is some(table)
    and any required in table.required { required == column }
}

// This column refers to something that's neither stored nor described by any row of the batch.
pub spec fn dangles(row: Row, column: Text, batch: [Row], records: Records, account: Str) -> Bool {
  row is :valid(_, cells)
    and cells.get(column) is some(:ref(target))
    and records.stored(account, target) is none
    and every other in batch { other.id() != target }
}

// The row really has the fault that's reported.
pub spec fn is_real(
  fault: Fault,
  row: Row,
  batch: [Row],
  schema: Schema,
  records: Records,
  account: Str,
) -> Bool {
  if row is :invalid(_, found) { return fault == found }
  match fault {
    :conflict(other) => other < batch.size and conflicts(row, batch[other])
    :missing_value(column) => lacks(row, column, schema, records, account)
    :missing_reference(column) => dangles(row, column, batch, records, account)
    else => false
  }
}

// Something is wrong with the row itself, whatever becomes of the rows that it depends on.
pub spec fn has_fault(
  row: Row,
  batch: [Row],
  schema: Schema,
  records: Records,
  account: Str,
) -> Bool {
  row is :invalid(_, _)
    or (any other in batch { conflicts(row, other) })
    or (any column: Text { lacks(row, column, schema, records, account) })
    or any column: Text { dangles(row, column, batch, records, account) }
}

// The fault that's reported, of those that a row has.
pub spec fn first_fault(
  row: Row,
  batch: [Row],
  groups: Groups,
  schema: Schema,
  records: Records,
  account: Str,
) -> Fault? {
  match row {
    :invalid(_, fault) => fault
    :valid(id, cells) => {
      group = try groups.get(id)
      first = try group.first
      if batch.get(first) != row { return :conflict(first) }
      if group.dissenter is some(dissenter) { return :conflict(dissenter) }

      table = try schema.tables.get(id.table)
      if table.required.first_where(name => not cells.has(name)) is some(column)
          and records.stored(account, id) is none {
        return :missing_value(column)
      }

      first_missing_reference(cells, groups, records, account)
    }
  }
}

pub spec fn first_missing_reference(
  cells: Cells,
  groups: Groups,
  records: Records,
  account: Str,
) -> Fault? {
  missing = try cells.entry_list().first_where(cell => {
    cell.value is :ref(target)
      and not groups.has(target)
      and records.stored(account, target) is none
  })

  :missing_reference(missing.key)
}

// ## What an accepted row does

// No earlier row describes the same record.
pub spec fn is_first(batch: [Row], i: Int) -> Bool {
  require 0 <= i < batch.size

  batch[i] is :valid(id, _) and every earlier in 0..i { not describes(batch[earlier], id) }
}

// The row's record exists, and has each of the row's values.
pub spec fn is_stored(row: Row, records: Records, account: Str) -> Bool {
  row is :valid(id, cells)
    and records.stored(account, id) is not none
    and every column, value in cells { records.value(account, id, column) == value }
}

pub spec fn effect_of(batch: [Row], i: Int, records: Records, account: Str) -> Outcome {
  require 0 <= i < batch.size

  if not is_first(batch, i) or is_stored(batch[i], records, account) { return :unchanged }
  if batch[i] is :valid(id, _) and records.stored(account, id) is none { return :inserted }
  :updated
}

// ## The whole batch

// A chain of at most `steps` dependencies goes from `row` to `root`.
pub spec fn leads_to(row: Row, root: Row, batch: [Row], steps: Int) -> Bool {
  decreases steps

  if identical(row, root) { return true }
  steps > 0 and any next in batch {
    depends_on(row, next) and leads_to(next, root, batch, steps - 1)
  }
}

// Each row has the outcome that the rules give it.
pub spec fn is_plan(
  outcomes: [Outcome],
  batch: [Row],
  schema: Schema,
  records: Records,
  account: Str,
) -> Bool {
  outcomes.size == batch.size and every i in 0..batch.size {
    (outcomes[i] is :faulty(_)) == has_fault(batch[i], batch, schema, records, account)
      and match outcomes[i] {
        :faulty(fault) => is_real(fault, batch[i], batch, schema, records, account)
        :held(_, root) => root < batch.size
          and outcomes[root] is :faulty(_)
          and any steps: Int { leads_to(batch[i], batch[root], batch, steps) }
        else => outcomes[i] == effect_of(batch, i, records, account) and every j in 0..batch.size {
          if depends_on(batch[i], batch[j]) { not outcomes[j].is_rejected() }
        }
      }
  }
}

// ## What a commit leaves

// An inserted or updated row describes this record.
pub spec fn is_written(id: RecordId, outcomes: [Outcome], batch: [Row]) -> Bool {
  require outcomes.size == batch.size

  any i in 0..batch.size {
    outcomes[i] is :inserted | :updated and describes(batch[i], id)
  }
}

// The row's record has the row's values, and its other columns are as they were.
pub spec fn is_merged(row: Row, before: Records, after: Records, account: Str) -> Bool {
  row is :valid(id, cells) and after.stored(account, id) is not none and every column: Text {
    after.value(account, id, column) == (cells.get(column) else before.value(account, id, column))
  }
}

// Each accepted row is in its record, and every other record of every account is as it was.
pub spec fn is_loaded(
  outcomes: [Outcome],
  batch: [Row],
  before: Records,
  after: Records,
  account: Str,
) -> Bool {
  outcomes.size == batch.size
    and (every i in 0..batch.size {
      outcomes[i].is_rejected() or is_merged(batch[i], before, after, account)
    })
    and every owner: Text {
      every id: RecordId {
        (owner == account and is_written(id, outcomes, batch))
          or identical(after.stored(owner, id), before.stored(owner, id))
      }
    }
}

// Following a plan never stores a reference that points at nothing.
pub proof fn loading_keeps_references(
  outcomes: [Outcome],
  batch: [Row],
  schema: Schema,
  before: Records,
  after: Records,
  account: Str,
) {
  require is_plan(outcomes, batch, schema, before, account)
  require is_loaded(outcomes, batch, before, after, account)
  claim if before.is_valid() { after.is_valid() }

  prove every owner: Text {
    every id: RecordId {
      if before.stored(owner, id) is not none { after.stored(owner, id) is not none }
    }
  }
}
