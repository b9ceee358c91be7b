// Proves the promises that compare two loads, replies or states. Nothing calls this code, and main
// imports it so that `stet prove` covers it.
part default_promises

import ./cleaning { SentRule }
import ./commands
import ./defaults { Readings, are_chosen }
import ./load_rules {
  chosen, conflicts, dangles, depends_on, describes, has_fault, is_first, is_given, is_loaded,
  is_merged, is_plan, is_stored, is_whole_record, is_written, lacks, leads_to, refers_to,
}
import ./plan { Outcome }
import ./names { Name }
import ./protocol { Query, Write }
import ./records { Records }
import ./replies
import ./reviews { no_reviews }
import ./rows { Reading, Row }
import ./schema { Schema }
import ./state { State }
import ./values { RecordId }

// STATUS and COMMIT reply with counts that add up to the rows that were staged. If nothing comes
// between them, COMMIT reports what STATUS foretold, and STATUS then repeats it.
pub fn replies_count_every_row(
  edit state: State,
  account: Str,
  name: Name,
  allowed: Size,
) -> ProofOnly<Bool> fails nothing {
  proved require state.staging.is_valid()
  claim result

  spec sent = state.staging.sent(account, name)
  spec is_missing = state.staging.stored(account, name) is none
  counts = plan.count(state.outcomes(account, name) catch _ { return proof_only(is_missing) })
  expected = replies.counts(counts)
  status = commands.answer(state, no_reviews, account, :status(name)) catch _ {
    return proof_only(false)
  }

  spec is_status_right = status.reply == expected
    and counts.sent == sent
    and counts.inserted + counts.updated + counts.unchanged + counts.rejected == sent

  // `State.commit` claims when it may be refused.
  committed = commands.write(edit state, account, :commit(name, allowed)) catch _ {
    return proof_only(is_status_right)
  }

  later = commands.answer(state, no_reviews, account, :status(name)) catch _ {
    return proof_only(false)
  }

  proof_only(is_status_right and committed == expected and later.reply == expected)
}

// Within its own account, a command leaves alone whatever it wasn't asked to change.
pub fn write_keeps_the_rest(edit state: State, account: Str, command: Write) {
  claim state.schema(account).extends((old state).schema(account))
  claim every name: Text {
    is_about(command, name) or state.staging.has_same_batch((old state).staging, account, name)
  }

  // Only SEND, REPAIR and DISCARD change a batch's lines.
  claim if command is :open(batch) | :clean(batch, _, _, _) | :commit(batch, _) {
    state.staging.has_same_lines((old state).staging, account, batch)
  }

  // Only CLEAN and DISCARD change its rules, and a new batch has none.
  claim if command is :open(batch)
      | :append(batch, _, _)
      | :repair(batch, _, _)
      | :commit(batch, _) {
    state.staging.has_same_rules((old state).staging, account, batch)
  }

  claim if succeeds and (old state).staging.is_valid() and command is :open(batch) {
    every table: Text {
      every column: Text {
        state.staging.stored_rule(account, batch, table, column) is none
      }
    }
  }

  claim if succeeds and command is :discard(batch) { state.staging.stored(account, batch) is none }

  _ = commands.write(edit state, account, command)
}

spec fn is_about(command: Write, name: Text) -> Bool {
  match command {
    :define(_) => false
    :open(batch) | :append(batch, _, _) | :repair(batch, _, _) => batch == name
    :clean(batch, _, _, _) | :commit(batch, _) | :discard(batch) => batch == name
  }
}

// Giving a column a rule and then removing it leaves every reply as it was.
pub fn a_removed_rule_leaves_no_trace(
  edit state: State,
  account: Str,
  name: Str,
  table: Str,
  column: Str,
  rule: SentRule,
  query: Query,
) -> Bool fails nothing {
  proved require state.staging.is_valid(),
    state.staging.stored_rule(account, name, table, column) is none
  claim result

  before = copy state
  state.staging.set_rule(account, name, table, column, rule) catch _ { return true }
  state.staging.set_rule(account, name, table, column, none) catch _ { return false }
  commands.query_ignores_others(before, state, account, query)
}

// No CLEAN changes the outcomes of another batch.
pub fn a_rule_affects_no_other_batch(
  edit state: State,
  account: Str,
  name: Name,
  table: Name,
  column: Name,
  rule: Text,
  other_name: Str,
) -> ProofOnly<Bool> fails nothing {
  proved require state.staging.is_valid(), other_name != name
  claim result

  before = copy state
  _ = commands.write(edit state, account, :clean(name, table, column, rule)) catch _ {
    return proof_only(identical(state, before))
  }

  (decision, later) = commands.decide_both(before, state, account, other_name)
  proof_only(identical(decision, later))
}

// State's rules prove that each change `follows` the state before it, so any series of them does.
pub proof fn a_series_of_changes_follows(first: State, second: State, third: State) {
  require second.follows(first), third.follows(second)
  claim third.follows(first)
}

// While a batch has the same revision, the outcomes that were kept for its pages are still the ones
// that would be worked out.
pub fn kept_outcomes_are_current(
  earlier: State,
  state: State,
  account: Str,
  name: Str,
) -> ProofOnly<Bool> fails nothing {
  proved require earlier.staging.is_valid(), state.staging.is_valid(), state.follows(earlier)
  proved require state.staging.revisions.of(account, name)
    == earlier.staging.revisions.of(account, name)
  claim result

  (decision, kept) = commands.decide_both(state, earlier, account, name)
  proof_only(identical(decision, kept))
}

// The same rows in any other order get the same verdicts and counts, and leave the same records.
// Order only decides which of a record's duplicates counts as writing it. This doesn't compare the
// causes that are reported.
pub fn order_does_not_matter(
  batch: [Row],
  shuffled: [Row],
  schema: Schema,
  records: Records,
  account: Str,
) -> ProofOnly<Bool> fails nothing {
  proved require is_permutation(batch, shuffled)
  claim result

  outcomes = plan.decide(batch, schema, records, account)
  loaded = plan.applied(batch, outcomes, records, account)
  other_outcomes = plan.decide(shuffled, schema, records, account)
  other_loaded = plan.applied(shuffled, other_outcomes, records, account)

  prove has_rows_of(shuffled, batch) and has_rows_of(batch, shuffled)
  prove every row in batch {
    has_fault(row, batch, schema, records, account)
      == has_fault(row, shuffled, schema, records, account)
  }

  proof rejections_carry_over(outcomes, batch, other_outcomes, shuffled, schema, records, account)
  proof rejections_carry_over(other_outcomes, shuffled, outcomes, batch, schema, records, account)
  proof writes_carry_over(outcomes, batch, other_outcomes, shuffled, records, account)
  proof writes_carry_over(other_outcomes, shuffled, outcomes, batch, records, account)
  proof as_many_rejected(outcomes, batch, other_outcomes, shuffled)
  proof as_many_written(outcomes, batch, other_outcomes, shuffled, records, account)

  counts = plan.count(outcomes)
  other_counts = plan.count(other_outcomes)
  proof same_writes_leave_same_values(
    outcomes, batch, loaded, other_outcomes, shuffled, other_loaded, records, account,
  )

  proof_only(
    have_same_verdicts(outcomes, batch, other_outcomes, shuffled)
      and counts == other_counts
      and have_same_values(loaded, other_loaded)
  )
}

// A row is rejected in both or in neither. If it's accepted, and is its record's first row in both,
// then it does the same in both.
spec fn have_same_verdicts(
  outcomes: [Outcome],
  batch: [Row],
  other_outcomes: [Outcome],
  other: [Row],
) -> Bool {
  outcomes.size == batch.size and other_outcomes.size == other.size and every i in 0..batch.size {
    every j in 0..other.size {
      if identical(batch[i], other[j]) {
        if outcomes[i].is_rejected() {
          other_outcomes[j].is_rejected()
        } else {
          not other_outcomes[j].is_rejected()
            and (outcomes[i] == other_outcomes[j] or is_first(batch, i) != is_first(other, j))
        }
      }
    }
  }
}

spec fn have_same_values(records: Records, other: Records) -> Bool {
  every owner: Text {
    every id: RecordId {
      (records.stored(owner, id) is none) == (other.stored(owner, id) is none)
        and every column: Text {
          records.value(owner, id, column) == other.value(owner, id, column)
        }
    }
  }
}

// ## Lemmas

spec fn has_rows_of(other: [Row], batch: [Row]) -> Bool {
  every row in batch {
    any same in other { identical(same, row) }
  }
}

// Every row that depends on a rejected one is rejected.
spec fn rejections_spread(outcomes: [Outcome], batch: [Row]) -> Bool {
  outcomes.size == batch.size and every i in 0..batch.size {
    every j in 0..batch.size {
      if depends_on(batch[i], batch[j]) and outcomes[j].is_rejected() { outcomes[i].is_rejected() }
    }
  }
}

// A plan rejects as few rows as it can. Any other outcomes for its rows, in any order, that reject
// the faulty ones and their dependents reject all that it does.
proof fn rejections_carry_over(
  outcomes: [Outcome],
  batch: [Row],
  other_outcomes: [Outcome],
  other: [Row],
  schema: Schema,
  records: Records,
  account: Str,
) {
  require is_plan(outcomes, batch, schema, records, account)
  require has_rows_of(other, batch), rejections_spread(other_outcomes, other)
  require every j in 0..other.size {
    if has_fault(other[j], batch, schema, records, account) { other_outcomes[j].is_rejected() }
  }

  claim every i in 0..batch.size {
    every j in 0..other.size {
      if identical(batch[i], other[j]) and outcomes[i].is_rejected() {
        other_outcomes[j].is_rejected()
      }
    }
  }

  prove every i in 0..batch.size {
    every j in 0..other.size {
      every steps: Int {
        if outcomes[i] is :held(_, root) and leads_to(other[j], batch[root], batch, steps) {
          other_outcomes[j].is_rejected()
        }
      }
    }
  } by {
    if outcomes[i] is :held(_, root) {
      chain_is_rejected(j, batch[root], batch, steps, other_outcomes, other)
    }
  }
}

// A row that leads to a rejected one, through any of its batch's rows, is rejected.
proof fn chain_is_rejected(
  i: Int,
  root: Row,
  links: [Row],
  steps: Int,
  outcomes: [Outcome],
  batch: [Row],
) {
  require rejections_spread(outcomes, batch), has_rows_of(batch, links)
  require 0 <= i < batch.size, leads_to(batch[i], root, links, steps)
  require every j in 0..batch.size {
    if identical(batch[j], root) { outcomes[j].is_rejected() }
  }

  claim outcomes[i].is_rejected()
  decreases steps

  prove every next in 0..batch.size {
    if steps > 0 and leads_to(batch[next], root, links, steps - 1) { outcomes[next].is_rejected() }
  } by {
    chain_is_rejected(next, root, links, steps - 1, outcomes, batch)
  }
}

// Each record that one order inserts or updates, the other does too.
spec fn has_writes_of(
  other_outcomes: [Outcome],
  other: [Row],
  outcomes: [Outcome],
  batch: [Row],
) -> Bool {
  outcomes.size == batch.size and other_outcomes.size == other.size and every i in 0..batch.size {
    if outcomes[i] is :inserted | :updated {
      any j in 0..other.size { other[j] == batch[i] and other_outcomes[j] == outcomes[i] }
    }
  }
}

proof fn writes_carry_over(
  outcomes: [Outcome],
  batch: [Row],
  other_outcomes: [Outcome],
  other: [Row],
  records: Records,
  account: Str,
) {
  require plan.is_writable(outcomes, batch, records, account)
  require plan.is_writable(other_outcomes, other, records, account)
  require has_rows_of(other, batch), have_same_verdicts(outcomes, batch, other_outcomes, other)
  claim has_writes_of(other_outcomes, other, outcomes, batch)

  prove every i in 0..batch.size {
    every j in 0..other.size {
      if outcomes[i] is :inserted | :updated
          and other[j].id() == batch[i].id()
          and is_first(other, j) {
        other[j] == batch[i] and other_outcomes[j] == outcomes[i]
      }
    }
  }
}

proof fn same_writes_leave_same_values(
  outcomes: [Outcome],
  batch: [Row],
  loaded: Records,
  other_outcomes: [Outcome],
  other: [Row],
  other_loaded: Records,
  records: Records,
  account: Str,
) {
  require is_loaded(outcomes, batch, records, loaded, account)
  require is_loaded(other_outcomes, other, records, other_loaded, account)
  require has_writes_of(other_outcomes, other, outcomes, batch)
  require has_writes_of(outcomes, batch, other_outcomes, other)
  claim have_same_values(loaded, other_loaded)

  prove every id: RecordId {
    is_written(id, outcomes, batch) == is_written(id, other_outcomes, other)
  }

  prove every i in 0..batch.size {
    if outcomes[i] is :inserted | :updated { is_merged(batch[i], records, other_loaded, account) }
  }
}

proof fn as_many_written(
  outcomes: [Outcome],
  batch: [Row],
  other_outcomes: [Outcome],
  other: [Row],
  records: Records,
  account: Str,
) {
  require plan.is_writable(outcomes, batch, records, account)
  require plan.is_writable(other_outcomes, other, records, account)
  require has_writes_of(other_outcomes, other, outcomes, batch)
  require has_writes_of(outcomes, batch, other_outcomes, other)
  claim outcomes.count(outcome => outcome == :inserted)
    == other_outcomes.count(outcome => outcome == :inserted)
  claim outcomes.count(outcome => outcome == :updated)
    == other_outcomes.count(outcome => outcome == :updated)

  at_most_as_many(:inserted, outcomes, batch, other_outcomes, other, records, account)
  at_most_as_many(:inserted, other_outcomes, other, outcomes, batch, records, account)
  at_most_as_many(:updated, outcomes, batch, other_outcomes, other, records, account)
  at_most_as_many(:updated, other_outcomes, other, outcomes, batch, records, account)
}

// No record is written twice, so the writes of a kind can be matched up by their records.
proof fn at_most_as_many(
  kind: Outcome,
  outcomes: [Outcome],
  batch: [Row],
  other_outcomes: [Outcome],
  other: [Row],
  records: Records,
  account: Str,
) {
  require kind is :inserted | :updated
  require plan.is_writable(outcomes, batch, records, account)
  require has_writes_of(other_outcomes, other, outcomes, batch)
  claim outcomes.count(outcome => outcome == kind)
    <= other_outcomes.count(outcome => outcome == kind)

  spec ids = ids_with(kind, outcomes, batch, batch.size)
  spec other_ids = ids_with(kind, other_outcomes, other, other.size)
  ids_are_distinct(kind, outcomes, batch, batch.size)
  pigeonhole(ids, id => id, other_ids)
}

// The ids of those of the first `count` rows that have this outcome.
spec fn ids_with(kind: Outcome, outcomes: [Outcome], batch: [Row], count: Int) -> [RecordId?] {
  require 0 <= count <= batch.size, outcomes.size == batch.size
  decreases count
  claim result.size == outcomes[..count].count(outcome => outcome == kind)
  claim every i in 0..count {
    if outcomes[i] == kind { result.has(batch[i].id()) }
  }

  claim every id in result {
    any i in 0..count { outcomes[i] == kind and batch[i].id() == id }
  }

  if count == 0 { return [] }
  earlier = ids_with(kind, outcomes, batch, count - 1)
  if outcomes[count - 1] == kind { earlier + [batch[count - 1].id()] } else { earlier }
}

proof fn ids_are_distinct(kind: Outcome, outcomes: [Outcome], batch: [Row], count: Int) {
  require 0 <= count <= batch.size, outcomes.size == batch.size
  require every i in 0..batch.size {
    if outcomes[i] == kind { is_first(batch, i) }
  }

  claim ids_with(kind, outcomes, batch, count).all_distinct(id => id)
  decreases count

  if count > 0 { ids_are_distinct(kind, outcomes, batch, count - 1) }
}

proof fn as_many_rejected(
  outcomes: [Outcome],
  batch: [Row],
  other_outcomes: [Outcome],
  other: [Row],
) {
  require is_permutation(batch, other), has_rows_of(other, batch), has_rows_of(batch, other)
  require have_same_verdicts(outcomes, batch, other_outcomes, other)
  claim outcomes.count(outcome => outcome.is_rejected())
    == other_outcomes.count(outcome => outcome.is_rejected())

  // Whether a row is rejected can be told from the row, without its position.
  prove every i in 0..batch.size {
    outcomes[i].is_rejected() == rejects(batch[i], outcomes, batch)
  }

  // Both sides count the rows that one test picks out, and a permutation has as many of those.
  prove outcomes.count(outcome => outcome.is_rejected())
    == batch.count(row => rejects(row, outcomes, batch))
  prove other_outcomes.count(outcome => outcome.is_rejected())
    == other.count(row => rejects(row, outcomes, batch))
}

spec fn rejects(row: Row, outcomes: [Outcome], batch: [Row]) -> Bool {
  outcomes.size == batch.size
    and any i in 0..batch.size { identical(batch[i], row) and outcomes[i].is_rejected() }
}
