// Decides which of a batch's rows get their columns' defaults, by what's stored.
import ./duplicates
import ./load_rules { chosen, is_disputed, is_given }
import ./records { Records }
import ./rows { Reading, Row, fills }
import ./values { Cells, RecordId }

// The reading of each of a batch's lines. The filled rows are kept apart, by index, so that a batch
// without defaults pays nothing for them.
pub type Readings { pub readonly plain: List<Row> = [], filled: Map<Int, Row> = Map() }
  claim every i, row in @filled { 0 <= i < @plain.size and fills(row, @plain[i]) }

pub fn Readings.new() -> Readings { Readings {} }

pub spec fn Readings.at(self, i: Int) -> Reading {
  require 0 <= i < @plain.size

  Reading { plain: @plain[i], filled: @filled.get(i) }
}

pub spec fn Readings.list(self) -> [Reading] { range_list(0, @plain.size).map(i => @at(i)) }

pub fn Readings.push(edit self, take reading: Reading) {
  proved require if reading.filled is some(row) { fills(row, reading.plain) }
  claim @plain.size == (old @plain).size + 1 and identical(@at(@plain.size - 1), old reading)
  claim every i in 0..@plain.size - 1 { identical(@at(i), (old self).at(i)) }

  Reading { plain, filled } = take reading
  if take filled is some(row) { @filled.put(@plain.size, row) }
  @plain.push(plain)
}

pub spec fn are_chosen(batch: [Row], readings: Readings, records: Records, account: Str) -> Bool {
  batch.size == readings.plain.size and every i in 0..batch.size {
    identical(batch[i], chosen(readings.at(i), readings.plain, records, account))
  }
}

// Returns the rows to load. A new record's row gets all of its defaults. A stored one's gets none,
// unless it needs them to agree with a duplicate.
pub fn choose(take readings: Readings, records: Records, account: Str) -> List<Row> {
  claim are_chosen(result, old readings, records, account)

  var batch = take readings.plain, left = take readings.filled
  if left.is_empty() { return batch }

  disputes = find_disputes(batch)
  spec plain_rows = batch
  for i in 0..batch.size {
    invariant every done in 0..i {
      identical(batch[done], chosen((old readings).at(done), plain_rows, records, account))
    }

    invariant every later in i..batch.size {
      identical(Reading { plain: batch[later], filled: left.get(later) }, (old readings).at(later))
    }

    filled = left.swap_remove(i) else continue
    id = filled.id() else panic("a row's cells are only read after its key")
    if not records.has(account, id) {
      batch[i] = filled
    } else if disputes.get(id) is some(given) {
      batch[i] =
        with_shared_defaults(batch[i], filled, given, records, account, proof_only(plain_rows))
    }
  }

  batch
}

// A gap agreed with a duplicate that spells out its default while their record was new, so it has
// to once that's stored. It's only filled if the record has that value, so nothing more is changed.
// `given` has the columns that any of the record's rows gives.
fn with_shared_defaults(
  plain: Row,
  filled: Row,
  given: Set<Text>,
  records: Records,
  account: Str,
  plain_rows: ProofOnly<List<Row>>,
) -> Row {
  proved require filled.id() is some(id)
    and records.stored(account, id) is not none
    and is_disputed(id, plain_rows)
    and every column: Text { given.has(column) == is_given(id, column, plain_rows) }
  claim identical(result, chosen(Reading { plain, filled }, plain_rows, records, account))

  :valid(id, cells) = filled else return plain
  :valid(_, own) = plain else panic("filling a row's gaps cures no fault")
  kept = cells.keys().filter(column => {
    own.has(column) or (given.has(column) and records.has_value(account, id, column, cells[column]))
  })

  :valid(id, values.keep_columns(cells, kept))
}

// For each record whose rows conflict, returns the columns that any of them gives.
fn find_disputes(batch: [Row]) -> Map<RecordId, Set<Text>> {
  claim every id: RecordId { result.has(id) == is_disputed(id, batch) }
  claim every id, given in result {
    every column: Text { given.has(column) == is_given(id, column, batch) }
  }

  groups = duplicates.group_by_id(batch)
  var disputes = Map<RecordId, Set<Text>>()
  for id, group in groups {
    if group.dissenter is not none { disputes[id] = Set() }
  }

  prove every id: RecordId { disputes.has(id) == (groups.get(id)?.dissenter is not none) }
  for i, row in batch {
    invariant every id, given in disputes {
      every column: Text { given.has(column) == is_given(id, column, batch[..i]) }
    }

    if row is :valid(id, cells) and edit disputes.get(id) is some(given) {
      given.extend(cells.keys())
    }
  }

  disputes
}
