// Decides which of a batch's rows get their columns' defaults, by what's stored.
import ./records { Records }
import ./rows { Reading, Row }

pub fn choose(take readings: List<Reading>, records: Records, account: Str) -> List<Row> {
  var batch = List<Row>()
  for reading in take readings {
    is_new = reading.filled?.id() is some(id) and not records.has(account, id)
    Reading { plain, filled } = take reading
    batch.push(if is_new and take filled is some(row) { row } else { plain })
  }

  batch
}
