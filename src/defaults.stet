// Decides which of a batch's rows get their columns' defaults, by what's stored.
import ./load_rules { chosen, describes, is_disputed, is_given }
import ./records { Records }
import ./rows { Reading, Row, fills }
import ./values { Cells, RecordId }

// The reading of each of a batch's lines. The filled rows are kept apart, by index, so that a batch
// without defaults pays nothing for them.
pub type Readings { pub readonly plain: List<Row> = [], filled: Map<Int, Row> = Map() }
  claim every i, row in @filled { 0 <= i < @plain.size and fills(row, @plain[i]) }

pub fn Readings.new() -> Readings { Readings {} }

pub spec fn Readings.at(self, i: Int) -> Reading {
  require 0 <= i < @plain.size

  Reading { plain: @plain[i], filled: @filled.get(i) }
}

pub spec fn Readings.list(self) -> [Reading] { range_list(0, @plain.size).map(i => @at(i)) }

pub fn Readings.push(edit self, take reading: Reading) {
  proved require if reading.filled is some(row) { fills(row, reading.plain) }
  claim @plain.size == (old @plain).size + 1 and identical(@at(@plain.size - 1), old reading)
  claim every i in 0..@plain.size - 1 { identical(@at(i), (old self).at(i)) }

  Reading { plain, filled } = take reading
  if take filled is some(row) { @filled.put(@plain.size, row) }
  @plain.push(plain)
}

pub spec fn are_chosen(batch: [Row], readings: Readings, records: Records, account: Str) -> Bool {
  batch.size == readings.plain.size and every i in 0..batch.size {
    identical(batch[i], chosen(readings.at(i), readings.plain, records, account))
  }
}

// Returns the rows to load.
pub fn choose(take readings: Readings, records: Records, account: Str) -> List<Row> {
  claim are_chosen(result, old readings, records, account)

  var batch = take readings.plain, left = take readings.filled
  if left.is_empty() { return batch }

  given = given_columns(batch)
  for i in 0..batch.size {
    invariant every done in 0..i {
      identical(
        batch[done],
        chosen((old readings).at(done), (old readings).plain, records, account),
      )
    }

    invariant every later in i..batch.size {
      identical(Reading { plain: batch[later], filled: left.get(later) }, (old readings).at(later))
    }

    filled = left.swap_remove(i) else continue
    id = filled.id() else panic("a row's cells are only read after its key")
    if not records.has(account, id) {
      batch[i] = filled
    } else if given.get(id) is some(columns)
        and filled is :valid(_, cells)
        and batch[i] is :valid(_, own) {
      // A gap agreed with a duplicate that spells out its default while their record was new, so it
      // has to once that's stored. Only values that the record has are filled in.
      kept = cells.keys().filter(column => {
        own.has(column)
          or (columns.has(column)
            and records.has_value(account, id, column, cells.get(column) else :null))
      })

      batch[i] = :valid(id, values.only(cells, kept))
    }
  }

  batch
}

// For each record whose rows aren't all the same, returns the columns that any of them gives.
fn given_columns(batch: [Row]) -> Map<RecordId, Set<Text>> {
  claim every id: RecordId {
    result.has(id) == (is_disputed(id, batch) and any row in batch { describes(row, id) })
  }

  claim every id: RecordId {
    every column: Text {
      (result.get(id) is some(columns) and columns.has(column))
        == (is_disputed(id, batch) and is_given(id, column, batch))
    }
  }

  disputed = find_disputed(batch)
  var given = Map<RecordId, Set<Text>>()
  for i, row in batch {
    invariant every id: RecordId {
      given.has(id) == (disputed.has(id) and any done in batch[..i] { describes(done, id) })
    }

    invariant every id: RecordId {
      every column: Text {
        (given.get(id) is some(columns) and columns.has(column))
          == (disputed.has(id) and is_given(id, column, batch[..i]))
      }
    }

    if row is :valid(id, cells) and disputed.has(id) {
      given.get_or_insert(id, Set()).extend(cells.keys())
    }
  }

  given
}

// Returns the records whose rows aren't all the same.
fn find_disputed(batch: [Row]) -> Set<RecordId> {
  claim every id: RecordId { result.has(id) == is_disputed(id, batch) }

  var firsts = Map<RecordId, Size>(), disputed = Set<RecordId>()
  for i, row in batch {
    invariant every id, first in firsts { first < i and batch[first].id() == id }
    invariant every id in disputed { is_disputed(id, batch) }
    invariant every done in 0..i {
      if batch[done].id() is some(id) {
        firsts.get(id) is some(first) and (batch[first] == batch[done] or disputed.has(id))
      }
    }

    id = row.id() else continue
    first = firsts.get_or_insert(id, i)
    if batch[first] != row { disputed.add(id) }
  }

  disputed
}
