// Decides which of a batch's rows get their columns' defaults, by what's stored.
import ./load_rules { chosen, is_disputed }
import ./records { Records }
import ./rows { Reading, Row }
import ./values { RecordId }

// The reading of each of a batch's lines. The filled rows are kept apart, by index, so that a batch
// without defaults pays nothing for them.
pub type Readings { pub readonly plain: List<Row> = [], filled: Map<Int, Row> = Map() }
  claim every i, row in @filled { 0 <= i < @plain.size and row.id() == @plain[i].id() }

pub fn Readings.new() -> Readings { Readings {} }

pub spec fn Readings.at(self, i: Int) -> Reading {
  require 0 <= i < @plain.size

  Reading { plain: @plain[i], filled: @filled.get(i) }
}

pub spec fn Readings.list(self) -> [Reading] { range_list(0, @plain.size).map(i => @at(i)) }

pub fn Readings.push(edit self, take reading: Reading) {
  proved require if reading.filled is some(row) { row.id() == reading.plain.id() }
  claim @plain.size == (old @plain).size + 1 and identical(@at(@plain.size - 1), old reading)
  claim every i in 0..@plain.size - 1 { identical(@at(i), (old self).at(i)) }

  Reading { plain, filled } = take reading
  if take filled is some(row) { @filled.put(@plain.size, row) }
  @plain.push(plain)
}

pub spec fn are_chosen(batch: [Row], readings: Readings, records: Records, account: Str) -> Bool {
  batch.size == readings.plain.size and every i in 0..batch.size {
    identical(batch[i], chosen(readings.at(i), readings.plain, records, account))
  }
}

// Returns the rows to load.
pub fn choose(take readings: Readings, records: Records, account: Str) -> List<Row> {
  claim are_chosen(result, old readings, records, account)

  var batch = take readings.plain, left = take readings.filled
  if left.is_empty() { return batch }

  disputed = find_disputed(batch)
  for i in 0..batch.size {
    invariant every done in 0..i {
      identical(
        batch[done],
        chosen((old readings).at(done), (old readings).plain, records, account),
      )
    }

    invariant every later in i..batch.size {
      identical(Reading { plain: batch[later], filled: left.get(later) }, (old readings).at(later))
    }

    filled = left.swap_remove(i) else continue
    if gets_defaults(batch[i], filled, disputed, records, account) { batch[i] = filled }
  }

  batch
}

fn gets_defaults(
  plain: Row,
  filled: Row,
  disputed: Set<RecordId>,
  records: Records,
  account: Str,
) -> Bool {
  id = filled.id() else panic("a row's cells are only read after its key")
  if not records.has(account, id) { return true }

  // A second load has to leave alone the record that a row made. Without its defaults, its blanks
  // would clear them, and it would conflict with a duplicate that spells them out.
  :valid(_, cells) = filled else return false
  if not records.has_exactly(account, id, cells) { return false }
  :valid(_, plain_cells) = plain else return true
  disputed.has(id) or records.would_change(account, id, plain_cells) == true
}

// Returns the records whose rows aren't all the same.
fn find_disputed(batch: [Row]) -> Set<RecordId> {
  claim every id: RecordId { result.has(id) == is_disputed(id, batch) }

  var firsts = Map<RecordId, Size>(), disputed = Set<RecordId>()
  for i, row in batch {
    invariant every id, first in firsts { first < i and batch[first].id() == id }
    invariant every id in disputed { is_disputed(id, batch) }
    invariant every done in 0..i {
      if batch[done].id() is some(id) {
        firsts.get(id) is some(first) and (batch[first] == batch[done] or disputed.has(id))
      }
    }

    id = row.id() else continue
    first = firsts.get_or_insert(id, i)
    if batch[first] != row { disputed.add(id) }
  }

  disputed
}
