// The stored data. Every key begins with the account that owns the row.
import server/saved_state
import server/store
import ./batches { Batches }
import ./plan { Counts, Outcome }
import ./records { Records }
import ./refusal { Refusal }
import ./schema { Schema, Table }

pub type State {
  schemas: store.Table<Text, Schema> = store.Table(),
  pub staging: Batches = Batches.new(),
  pub readonly records: Records = Records.new(),
}

pub State is store.Tables

pub const database = saved_state.Database<State>.new()

// A commit is one change, and small updates can rewrite all that an account has.
pub const store_options = saved_state.Options { max_change_bytes: 2 * records.max_account_size }

pub State is saved_state.Stored {
  fn rules(before: State, after: State, edit tx: saved_state.Tx) {
    tx.guard_rule("every reference has a record", after.records.keeps_references(before.records))
    if not tx.skips_proof {
      proved require if before.staging.is_valid() { after.staging.is_valid() }
    }
  }
}

pub proof fn new_state_is_valid() { claim State {}.staging.is_valid() }

pub fn State.schema(self, account: Str) -> Schema { @schemas.get(account) else Schema.new() }

pub fn State.define(edit self, account: Str, tables: [Table]) {
  @schemas.put(account, @schema(account).with_tables(tables))
}

// Returns what a batch's commit did with each row, or what committing it now would do.
pub fn State.outcomes(self, account: Str, name: Str) -> List<Outcome> {
  if @staging.report(account, name) is some(outcomes) { return outcomes }
  tables = @schema(account)
  plan.decide(@staging.parse_rows(account, name, tables), tables, @records, account)
}

// Writes a batch's accepted rows. A retry gets the first commit's counts, and writes nothing.
pub fn State.commit(
  edit self,
  account: Str,
  name: Str,
  max_rejected: Size,
  quota: Int = records.max_account_size,
) -> Counts {
  // The rows are written by the outcomes that were decided for them, in this account.
  claim before plan.apply(written, decided, _, owner) {
    owner == account and plan.decide(batch: written, account: account) returned decided
  }

  // Nothing is written if more rows are rejected than the client accepts.
  claim before plan.apply(_, decided, _, _) {
    decided.count(outcome => outcome.is_rejected()) <= max_rejected
  }

  if @staging.report(account, name) is some(earlier) { return plan.count(earlier) }

  // Other batches may have been committed since the client looked, so this decides afresh.
  tables = @schema(account)
  batch = @staging.parse_rows(account, name, tables)
  outcomes = plan.decide(batch, tables, @records, account)
  counts = plan.count(outcomes)
  if counts.rejected > max_rejected {
    fail Refusal {
      code: :rejections,
      message: "{counts.rejected} rejected, but {max_rejected} allowed",
    }
  }

  plan.apply(batch, outcomes, edit @records, account)
  @records.check_quota(account, quota)
  @staging.mark_committed(account, name, outcomes)
  counts
}
