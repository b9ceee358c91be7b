// The stored data. Every key begins with the account that owns the row.
import server/saved_state
import server/store
import ./batches { Batches }
import ./plan { Outcome }
import ./records { Records }
import ./schema { Schema, Table }

pub type State {
  schemas: store.Table<Text, Schema> = store.Table(),
  pub staging: Batches = Batches.new(),
  pub readonly records: Records = Records.new(),
}

pub State is store.Tables

pub const database = saved_state.Database<State>.new()

pub State is saved_state.Stored {
  fn rules(_before: State, _after: State, edit _tx: saved_state.Tx) {}
}

pub fn State.schema(self, account: Str) -> Schema { @schemas.get(account) else Schema.new() }

pub fn State.define(edit self, account: Str, tables: [Table]) {
  @schemas.put(account, @schema(account).with_tables(tables))
}

// Returns what committing a batch now would do with each row.
pub fn State.outcomes(self, account: Str, name: Str) -> List<Outcome> {
  tables = @schema(account)
  plan.decide(@staging.parse_rows(account, name, tables), tables, @records, account)
}
