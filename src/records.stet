// The committed records of every account.
import server/store
import ./refusal { Refusal }
import ./values { Cells, RecordId, Value }

// How much one account may store, as `size_of` measures it.
pub const max_account_size = 512 << 20

// A column that has no cell is null.
pub data Record { cells: Cells }

pub type Records {
  records: store.Table<(Text, Text, Text), Record> = store.Table(),  // by account, table and key
  account_sizes: store.Table<Text, Int> = store.Table(),
}

pub Records is store.Tables

pub fn Records.new() -> Records { Records {} }

pub fn Record.value(self, column: Str) -> Value { @cells.get(column) else :null }

fn Record.is_changed_by(self, cells: Cells) -> Bool {
  cells.any((column, value) => @value(column) != value)
}

fn Record.update(edit self, cells: Cells) {
  // A row sets the columns that it has, and leaves the others alone.
  claim every column: Text {
    @value(column) == (cells.get(column) else (old self).value(column))
  }

  // Sending it again changes nothing.
  claim not @is_changed_by(cells)

  for column, value in cells { @cells[column] = value }
}

// What claims know of a record. It doesn't go through the lookups that the code uses.
pub spec fn Records.stored(self, account: Str, id: RecordId) -> Record? {
  @records.row((account, id.table, id.key))
}

pub spec fn Records.value(self, account: Str, id: RecordId, column: Text) -> Value {
  if @stored(account, id) is some(record) { record.cells.get(column) else :null } else { :null }
}

pub spec fn Records.stored_size(self, account: Str) -> Int { @account_sizes.row(account) else 0 }

pub spec fn Records.has_same_account(self, other: Records, account: Str) -> Bool {
  @stored_size(account) == other.stored_size(account) and every key: (Text, Text, Text) {
    key.0 != account or identical(@records.row(key), other.records.row(key))
  }
}

// Every stored reference points at a record of the same account.
pub spec fn Records.is_valid(self) -> Bool {
  every account: Text {
    every id: RecordId {
      every column: Text {
        if @value(account, id, column) is :ref(target) { @stored(account, target) is not none }
      }
    }
  }
}

pub fn Records.has(self, account: Str, id: RecordId) -> Bool {
  claim result == (@stored(account, id) is not none)

  @records.has((account, id.table, id.key))
}

pub fn Records.get(self, account: Str, id: RecordId) -> Record? {
  @records.get((account, id.table, id.key))
}

pub type RecordKey = (Text, Text, Text)

// The records that a walk has still to give, in order.
pub spec fn Records.in_order(self, left: SpecMap<RecordKey, Record>) -> [(RecordKey, Record)] {
  claim every i in 0..result.size {
    every j in 0..i { result[j].0 < result[i].0 }
  }

  claim every (key, record) in result {
    left.get(key) is not none and identical(@records.row(key), some(record))
  }

  claim every key: RecordKey {
    if left.get(key) is not none and @records.row(key) is not none {
      any item in result { item.0 == key }
    }
  }

  @records.entries().filter(entry => left.get(entry.0) is not none)
}

// Walks a table's records in the order of their keys' JSON text.
pub fn Records.walk(
  self,
  account: Str,
  table: Str,
  after: RecordId?,
) -> store.Iter<(Text, Text, Text), Record> {
  all = @records.all().under((account, table))
  if after is some(id) { all.after((account, table, id.key)) } else { all }
}

// Returns none if there's no such record.
pub fn Records.would_change(self, account: Str, id: RecordId, cells: Cells) -> Bool? {
  claim (result is none) == (@stored(account, id) is none)
  claim if result is some(is_different) {
    is_different == any column, value in cells { @value(account, id, column) != value }
  }

  @records.read((account, id.table, id.key), record => record.is_changed_by(cells))
}

// Whether the record exists, and has this value.
pub fn Records.has_value(self, account: Str, id: RecordId, column: Str, value: Value) -> Bool {
  claim result == (@stored(account, id) is not none and @value(account, id, column) == value)

  @records.read((account, id.table, id.key), record => record.value(column) == value) == true
}

// Inserts a record or updates it.
pub fn Records.write(edit self, account: Str, id: RecordId, cells: Cells) {
  claim @stored(account, id) is not none
  claim every column: Text {
    @value(account, id, column) == (cells.get(column) else (old self).value(account, id, column))
  }

  claim every owner: Text {
    every other: RecordId {
      (owner == account and other == id)
        or identical(@stored(owner, other), (old self).stored(owner, other))
    }
  }

  claim every owner: Text { owner == account or @has_same_account(old self, owner) }

  stored = @get(account, id)
  old_size = stored.map(record => size_of(id, record)) else 0
  var record = stored else Record { cells: Map() }
  record.update(cells)

  @account_sizes.put(account, @account_size(account) - old_size + size_of(id, record))
  @records.put((account, id.table, id.key), record)
}

// Call this after a batch's last write. One row may free room for another, in either order.
pub fn Records.check_quota(self, account: Str, quota: Int) {
  if @account_size(account) > quota {
    fail Refusal { code: :limit, message: "an account's records may take {quota} bytes" }
  }
}

fn Records.account_size(self, account: Str) -> Int { @account_sizes.get(account) else 0 }

// Roughly the memory that a record takes.
fn size_of(id: RecordId, record: Record) -> Int {
  var size = 256 + id.key.size
  for column, value in record.cells { size += 128 + column.size + value.json().size }

  size
}

// Whether an edit left every reference with a record to point at. Only the edited records need
// checking, as long as none is removed.
pub fn Records.keeps_references(self, before: Records) -> Bool {
  @records.all_changes(before.records, (key, _, edited) => {
    edited is some(record) and values.references(record.cells).all(id => @has(key.0, id))
  })
}
