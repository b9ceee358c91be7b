// Decides which of a batch's rows get their columns' defaults, by what's stored.
import ./records { Records }
import ./rows { Reading, Row }
import ./values { RecordId }

// The reading of each of a batch's lines. The filled rows are kept apart, by index, so that a batch
// without defaults pays nothing for them.
pub type Readings { pub readonly plain: List<Row> = [], filled: Map<Int, Row> = Map() }

pub fn Readings.new() -> Readings { Readings {} }

pub spec fn Readings.at(self, i: Int) -> Reading {
  require 0 <= i < @plain.size

  Reading { plain: @plain[i], filled: @filled.get(i) }
}

pub fn Readings.push(edit self, take reading: Reading) {
  Reading { plain, filled } = take reading
  if take filled is some(row) { @filled.put(@plain.size, row) }
  @plain.push(plain)
}

// Returns the rows to load.
pub fn choose(take readings: Readings, records: Records, account: Str) -> List<Row> {
  var batch = take readings.plain, left = take readings.filled
  if left.is_empty() { return batch }

  disputed = find_disputed(batch)
  for i in 0..batch.size {
    filled = left.swap_remove(i) else continue
    if gets_defaults(batch[i], filled, disputed, records, account) { batch[i] = filled }
  }

  batch
}

fn gets_defaults(
  plain: Row,
  filled: Row,
  disputed: Set<RecordId>,
  records: Records,
  account: Str,
) -> Bool {
  id = filled.id() else panic("a row's cells are only read after its key")
  if not records.has(account, id) { return true }

  // A second load has to leave alone the record that a row made. Without its defaults, its blanks
  // would clear them, and it would conflict with a duplicate that spells them out.
  :valid(_, cells) = filled else return false
  if not records.has_exactly(account, id, cells) { return false }
  :valid(_, plain_cells) = plain else return true
  disputed.has(id) or records.would_change(account, id, plain_cells) == true
}

// Returns the records whose rows aren't all the same.
fn find_disputed(batch: [Row]) -> Set<RecordId> {
  var firsts = Map<RecordId, Size>(), disputed = Set<RecordId>()
  for i, row in batch {
    id = row.id() else continue
    first = firsts.get_or_insert(id, i)
    if batch[first] != row { disputed.add(id) }
  }

  disputed
}
