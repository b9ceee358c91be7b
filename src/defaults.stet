// Decides which of a batch's rows get their columns' defaults, by what's stored.
import ./records { Records }
import ./rows { Reading, Row }
import ./values { RecordId }

pub fn choose(take readings: List<Reading>, records: Records, account: Str) -> List<Row> {
  has_defaults = readings.any(reading => reading.filled is not none)
  disputed = if has_defaults { find_disputed(readings) } else { Set<RecordId>() }
  var batch = List<Row>()
  for reading in take readings {
    is_filled = gets_defaults(reading, disputed, records, account)
    Reading { plain, filled } = take reading
    batch.push(if is_filled and take filled is some(row) { row } else { plain })
  }

  batch
}

fn gets_defaults(
  reading: Reading,
  disputed: Set<RecordId>,
  records: Records,
  account: Str,
) -> Bool {
  filled = reading.filled else return false
  id = filled.id() else panic("a row's cells are only read after its key")
  if not records.has(account, id) { return true }

  // A second load has to leave alone the record that a row made. Without its defaults, its blanks
  // would clear them, and it would conflict with a duplicate that spells them out.
  :valid(_, cells) = filled else return false
  if not records.has_exactly(account, id, cells) { return false }
  :valid(_, plain_cells) = reading.plain else return true
  disputed.has(id) or records.would_change(account, id, plain_cells) == true
}

// The records whose rows don't all read the same without defaults.
fn find_disputed(readings: [Reading]) -> Set<RecordId> {
  var firsts = Map<RecordId, Size>(), disputed = Set<RecordId>()
  for i, reading in readings {
    id = reading.plain.id() else continue
    first = firsts.get_or_insert(id, i)
    if readings[first].plain != reading.plain { disputed.add(id) }
  }

  disputed
}
