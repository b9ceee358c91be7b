// The stored data. Every key begins with the account that owns the row.
import server/saved_state
import server/store
import ./batches { Batches }
import ./defaults
import ./load_rules { is_loaded, is_plan }
import ./plan { Counts, Outcome }
import ./records { Records }
import ./refusal { Refusal }
import ./rows { Row }
import ./schema { Schema, Table }

pub type State {
  schemas: store.Table<Text, Schema> = store.Table(),
  pub staging: Batches = Batches.new(),
  pub readonly records: Records = Records.new(),
}

pub State is store.Tables

pub fn State.new() -> State { State {} }

pub const database = saved_state.Database<State>.new()

// A commit is one change, and small updates can rewrite all that an account has.
pub const store_options = saved_state.Options { max_change_bytes: 2 * records.max_account_size }

pub State is saved_state.Stored {
  fn rules(before: State, after: State, edit tx: saved_state.Tx) {
    tx.guard_rule("every reference has a record", after.records.keeps_references(before.records))
    if not tx.skips_proof {
      proved require if before.staging.is_valid() { after.staging.is_valid() }
      proved require if before.records.is_valid() { after.records.is_valid() }
      proved require after.follows(before)
    }
  }
}

pub proof fn new_state_is_valid() {
  claim State {}.staging.is_valid() and State {}.records.is_valid()
}

// The account has the same tables, batches and records in both states.
pub spec fn State.has_same_account(self, other: State, account: Str) -> Bool {
  identical(@schemas.row(account), other.schemas.row(account))
    and (every name: Text { @staging.has_same_batch(other.staging, account, name) })
    and @records.has_same_account(other.records, account)
}

// Both states have all the same that a batch's outcomes are worked out from.
pub spec fn State.has_same_inputs(self, other: State, account: Str, name: Str) -> Bool {
  identical(@schemas.row(account), other.schemas.row(account))
    and @staging.has_same_batch(other.staging, account, name)
    and @records.has_same_account(other.records, account)
}

// Each batch has a later revision than it had, or else the same one and the same inputs.
pub spec fn State.follows(self, earlier: State) -> Bool {
  every account: Text {
    every name: Text {
      @staging.revisions.of(account, name).is_after(earlier.staging.revisions.of(account, name))
        or (@staging.revisions.of(account, name) == earlier.staging.revisions.of(account, name)
          and @has_same_inputs(earlier, account, name))
    }
  }
}

pub fn State.schema(self, account: Str) -> Schema { @schemas.get(account) else Schema.new() }

pub fn State.define(edit self, account: Str, tables: [Table]) {
  before = @schema(account)
  after = before.with_tables(tables)

  // A schema can take megabytes, and a repeat of its definition only a few bytes.
  if after.tables.size > before.tables.size {
    @schemas.put(account, after)
    @staging.revisions.advance_account(account)
  }
}

// Returns a batch's rows as they would be loaded now, since what's stored decides which get
// defaults.
pub fn State.read_batch(self, account: Str, name: Str, tables: Schema) -> List<Row> {
  defaults.choose(@staging.parse_rows(account, name, tables), @records, account)
}

// Returns what a batch's commit did with each row, or what committing it now would do.
pub fn State.outcomes(self, account: Str, name: Str) -> List<Outcome> {
  claim if @staging.is_valid() { succeeds == (@staging.stored(account, name) is not none) }
  claim if succeeds and @staging.is_valid() { result.size == @staging.sent(account, name) }
  claim if @staging.stored_report(account, name) is some(report) { succeeds and result == report }
  claim if @staging.stored_report(account, name) is none
      and @read_batch(account, name, @schema(account)) returns batch {
    succeeds and is_plan(result, batch, @schema(account), @records, account)
  }

  if @staging.report(account, name) is some(outcomes) { return outcomes }
  tables = @schema(account)
  plan.decide(@read_batch(account, name, tables), tables, @records, account)
}

// Writes a batch's accepted rows. A retry gets the first commit's counts, and writes nothing.
pub fn State.commit(
  edit self,
  account: Str,
  name: Str,
  max_rejected: Size,
  quota: Int = records.max_account_size,
) -> Counts {
  // The rows are written by the outcomes that were decided for them, in this account.
  claim before plan.apply(written, decided, _, owner) {
    owner == account and plan.decide(batch: written, account: account) returned decided
  }

  // Nothing is written if more rows are rejected than the client accepts.
  claim before plan.apply(_, decided, _, _) {
    decided.count(outcome => outcome.is_rejected()) <= max_rejected
  }

  // The counts add up to the rows that were staged, and are those of the outcomes that are kept.
  claim if succeeds and (old self).staging.is_valid() {
    result.sent == (old self).staging.sent(account, name)
      and result.inserted + result.updated + result.unchanged + result.rejected == result.sent
  }

  claim if succeeds {
    @staging.stored_report(account, name) is some(report) and result == plan.count(report)
  }

  // Those outcomes are right for the staged lines, and the records are what they say.
  claim if succeeds
      and (old self).staging.stored_report(account, name) is none
      and (old self).read_batch(account, name, @schema(account)) returns batch {
    @staging.stored_report(account, name) is some(report)
      and is_plan(report, batch, @schema(account), (old self).records, account)
      and is_loaded(report, batch, (old self).records, @records, account)
      and result.rejected <= max_rejected
      and @records.stored_size(account) <= quota
  }

  claim if succeeds and (old self).staging.is_valid() { @staging.is_valid() }
  claim if succeeds and (old self).records.is_valid() { @records.is_valid() }

  // Only too many rejections or the quota can stop a batch.
  claim if (old self).staging.is_valid()
      and (old self).outcomes(account, name) returns expected
      and plan.count(expected).rejected <= max_rejected {
    if succeeds { result == plan.count(expected) } else { @records.stored_size(account) > quota }
  }

  claim every other: Text { other == account or @has_same_account(old self, other) }
  claim if succeeds { @follows(old self) }

  // No line or rule changes, and nor does any other batch.
  claim @staging.has_same_lines((old self).staging, account, name)
  claim @staging.has_same_rules((old self).staging, account, name)
  claim @staging.differs_only_in((old self).staging, account, name)

  // A retry changes nothing.
  claim if (old self).staging.stored_report(account, name) is not none {
    succeeds and identical(self, old self)
  }

  if @staging.report(account, name) is some(earlier) { return plan.count(earlier) }

  // Other batches may have been committed since the client looked, so this decides afresh.
  tables = @schema(account)
  batch = @read_batch(account, name, tables)
  outcomes = plan.decide(batch, tables, @records, account)
  counts = plan.count(outcomes)
  if counts.rejected > max_rejected {
    fail Refusal {
      code: :rejections,
      message: "{counts.rejected} rejected, but {max_rejected} allowed",
    }
  }

  spec before = @records
  plan.apply(batch, outcomes, edit @records, account)
  proof load_rules.loading_keeps_references(outcomes, batch, tables, before, @records, account)
  @records.check_quota(account, quota)
  @staging.mark_committed(account, name, outcomes)
  counts
}
