// Proves that an account's replies never depend on another's tables, batches or records, by running
// each command on two states that agree about that account and may differ in any other way. Nothing
// calls this code.
part of commands

pub spec fn look_alike(state: State, other: State, account: Str) -> Bool {
  state.staging.is_valid() and other.staging.is_valid() and state.has_same_account(other, account)
}

// Every query gets the same reply, or the same refusal, from both.
pub fn query_ignores_others(state: State, other: State, account: Str, query: Query) -> Bool
    fails nothing {
  proved require look_alike(state, other, account)
  claim result

  match query {
    :tables | :get(_, _) => ask(state, account, query) == ask(other, account, query)
    :batches => batches_agree(state, other, account)
    :status(name) => status_agrees(state, other, account, name)
    :rows(name, filter, paging) => rows_agree(state, other, account, name, filter, paging)
    :summary(name, limit) => summaries_agree(state, other, account, name, limit)
    :rules(name) => rules_agree(state, other, account, name)
    :records(table, limit, after) => records_agree(state, other, account, table, limit, after)
  }
}

// So does every write. If it's carried out, the states still look alike, so later replies agree
// too. If it's refused, the store discards its draft.
pub fn write_ignores_others(
  edit state: State,
  edit other: State,
  account: Str,
  command: Write,
) -> ProofOnly<Bool> fails nothing {
  proved require look_alike(state, other, account)
  claim result

  // Each kind has its own arm, which keeps the prover's search short.
  match command {
    :open(name) => opens_agree(edit state, edit other, account, name)
    :commit(name, allowed) if is_open(state, account, name) =>
      commits_agree(edit state, edit other, account, name, allowed)
    :commit(name, allowed) => retries_agree(edit state, edit other, account, name, allowed)
    :define(tables) => tell_both(edit state, edit other, account, :define(tables))
    :append(name, first, lines) =>
      tell_both(edit state, edit other, account, :append(name, first, lines))
    :repair(name, row, line) => tell_both(edit state, edit other, account, :repair(name, row, line))
    :clean(name, table, column, rule) =>
      tell_both(edit state, edit other, account, :clean(name, table, column, rule))
    :discard(name) => tell_both(edit state, edit other, account, :discard(name))
  }
}

// A query's reply is the same whichever reviews are kept, of any accounts and batches. So the
// proof above, which has none, holds with them too.
//
// `earlier` is where the review of the batch that's listed came from, if there is one.
pub fn query_ignores_kept_reviews(
  state: State,
  kept: Reviews,
  earlier: State,
  account: Str,
  query: Query,
) -> Bool fails nothing {
  proved require state.staging.is_valid(), earlier.staging.is_valid(), state.follows(earlier)
  proved require if query is :rows(name, _, _) and kept.stored(account, name) is some(review) {
    identical(review.source, earlier)
  }

  claim result

  if query is :rows(name, _, _) and kept.current(state, account, name) is not none {
    _ = decide_both(state, earlier, account, name)
  }

  ask(state, account, query, kept) == ask(state, account, query)
}

type Reply = answered(Text) | refused(Refusal)

fn ask(state: State, account: Str, query: Query, kept: Reviews = reviews.no_reviews) -> Reply {
  answered = answer(state, kept, account, query) catch refusal { return :refused(refusal) }
  :answered(answered.reply)
}

fn tell(edit state: State, account: Str, command: Write) -> Reply {
  :answered(write(edit state, account, command) catch refusal { return :refused(refusal) })
}

inline fn tell_both(
  edit state: State,
  edit other: State,
  account: Str,
  command: Write,
) -> ProofOnly<Bool> {
  reply = tell(edit state, account, command)
  other_reply = tell(edit other, account, command)
  proof_only(reply == other_reply and (reply is :refused(_) or look_alike(state, other, account)))
}

// ## The commands that loop
//
// The prover can't compare two runs of a loop by itself. So each of these first runs the command's
// loops on both states, in a function which claims that their results agree.

fn batches_agree(state: State, other: State, account: Str) -> Bool {
  proved require look_alike(state, other, account)
  claim result

  _ = list_both(state, other, account)
  ask(state, account, :batches) == ask(other, account, :batches)
}

fn status_agrees(state: State, other: State, account: Str, name: Name) -> Bool {
  proved require look_alike(state, other, account)
  claim result

  _ = decide_both(state, other, account, name)
  ask(state, account, :status(name)) == ask(other, account, :status(name))
}

fn rows_agree(
  state: State,
  other: State,
  account: Str,
  name: Name,
  filter: RowFilter,
  paging: Paging,
) -> Bool {
  proved require look_alike(state, other, account)
  claim result

  if decide_both(state, other, account, name).0 is :decided(outcomes) {
    held_rows = count_held_rows(outcomes)
    _ = row_page_both(
      state.staging, other.staging, account, name, outcomes, held_rows, filter, paging,
    ) catch _ {
      return false
    }
  }

  ask(state, account, :rows(name, filter, paging))
    == ask(other, account, :rows(name, filter, paging))
}

fn summaries_agree(state: State, other: State, account: Str, name: Name, limit: PageSize) -> Bool {
  proved require look_alike(state, other, account)
  claim result

  if decide_both(state, other, account, name).0 is :decided(outcomes) {
    _ = root_causes_both(state.staging, other.staging, account, name, outcomes) catch _ {
      return false
    }
  }

  ask(state, account, :summary(name, limit)) == ask(other, account, :summary(name, limit))
}

fn rules_agree(state: State, other: State, account: Str, name: Name) -> Bool {
  proved require look_alike(state, other, account)
  claim result

  _ = list_rules_both(state.staging, other.staging, account, name) catch _ {}
  ask(state, account, :rules(name)) == ask(other, account, :rules(name))
}

fn records_agree(
  state: State,
  other: State,
  account: Str,
  table_name: Name,
  limit: PageSize,
  after_key: Text?,
) -> Bool {
  proved require look_alike(state, other, account)
  claim result

  {
    schema = state.schema(account)
    table = find_table(schema, table_name)
    after = after_key.map(key => parse_key(schema, table, key))
    _ = record_page_both(state.records, other.records, account, table, limit, after)
  } catch _ {}

  query = Query.records(table_name, limit, after_key)
  ask(state, account, query) == ask(other, account, query)
}

fn opens_agree(edit state: State, edit other: State, account: Str, name: Name) -> ProofOnly<Bool> {
  proved require look_alike(state, other, account)
  claim result

  _ = list_both(state, other, account)
  tell_both(edit state, edit other, account, :open(name))
}

fn commits_agree(
  edit state: State,
  edit other: State,
  account: Str,
  name: Name,
  allowed: Size,
) -> ProofOnly<Bool> {
  proved require look_alike(state, other, account), is_open(state, account, name)
  claim result

  tables = state.schema(account)
  (batch, _) = read_both(state, other, account, name, tables) catch _ { return proof_only(false) }
  (outcomes, _) = plan.decide_ignores_others(batch, tables, state.records, other.records, account)
  (loaded, other_loaded) =
    plan.apply_ignores_others(batch, outcomes, state.records, other.records, account)

  reply = tell(edit state, account, :commit(name, allowed))
  other_reply = tell(edit other, account, :commit(name, allowed))
  prove if plan.count(outcomes).rejected <= allowed { identical(state.records, loaded) }
  prove if plan.count(outcomes).rejected <= allowed { identical(other.records, other_loaded) }

  // Both are refused for their rejections, or both reach the quota check with the same size.
  spec is_allowed = plan.count(outcomes).rejected <= allowed
  prove if not is_allowed { reply == other_reply }

  // This is all that the quota check reads.
  prove if is_allowed {
    state.records.stored_size(account) == other.records.stored_size(account)
  }

  prove reply == other_reply
  prove reply is :refused(_) or state.has_same_account(other, account)
  proof_only(reply == other_reply and (reply is :refused(_) or look_alike(state, other, account)))
}

// A missing batch is refused, and a committed one only reports.
fn retries_agree(
  edit state: State,
  edit other: State,
  account: Str,
  name: Name,
  allowed: Size,
) -> ProofOnly<Bool> {
  proved require look_alike(state, other, account), not is_open(state, account, name)
  claim result

  spec is_missing = state.staging.stored(account, name) is none
  prove is_missing == (state.staging.stored_report(account, name) is none)
  prove is_missing == (other.staging.stored_report(account, name) is none)

  // This is where a missing batch is refused. Comparing it first keeps the prover's search short.
  tables = state.schema(account)
  prove identical(tables, other.schema(account))
  refusal = reading_refusal(state, account, name, tables)
  other_refusal = reading_refusal(other, account, name, tables)
  prove if is_missing { refusal is not none and refusal == other_refusal }
  reply = tell(edit state, account, :commit(name, allowed))
  other_reply = tell(edit other, account, :commit(name, allowed))
  prove if is_missing { reply is :refused(found) and found == refusal }
  prove if is_missing { other_reply is :refused(found) and found == other_refusal }

  // A retry changes nothing. Saying so keeps the prover's search short.
  prove is_missing or (identical(state, old state) and identical(other, old other))
  proof_only(reply == other_reply and (reply is :refused(_) or look_alike(state, other, account)))
}

fn reading_refusal(state: State, account: Str, name: Str, tables: Schema) -> Refusal? {
  _ = state.staging.parse_rows(account, name, tables) catch refusal { return refusal }
  none
}

fn is_open(state: State, account: Str, name: Str) -> Bool {
  batch = state.staging.get(account, name) catch _ { return false }
  not batch.is_committed
}

// ## Their loops

fn list_both(
  state: State,
  other: State,
  account: Str,
) -> (List<(Text, Batch)>, List<(Text, Batch)>) {
  proved require look_alike(state, other, account)
  claim identical(result.0, state.staging.list(account))
  claim identical(result.1, other.staging.list(account))
  claim identical(result.0, result.1)
  claim state.staging.count(account) == other.staging.count(account)

  listed = state.staging.list(account)
  other_listed = other.staging.list(account)
  proof same_members_sorted(listed, other_listed, (a, b) => a.0 < b.0)
  (listed, other_listed)
}

fn list_rules_both(
  staging: Batches,
  other: Batches,
  account: Str,
  name: Str,
) -> (List<ColumnRule>, List<ColumnRule>) {
  proved require staging.has_same_batch(other, account, name)
  claim succeeds == (staging.stored(account, name) is not none)
  claim if succeeds { identical(result.0, staging.list_rules(account, name)) }
  claim if succeeds { identical(result.1, other.list_rules(account, name)) }
  claim if succeeds { identical(result.0, result.1) }

  listed = staging.list_rules(account, name)
  other_listed = other.list_rules(account, name)
  proof same_members_sorted(
    listed,
    other_listed,
    (a, b) => (a.table, a.column) < (b.table, b.column),
  )
  (listed, other_listed)
}

fn read_both(
  state: State,
  other: State,
  account: Str,
  name: Str,
  tables: Schema,
) -> (List<rows.Row>, List<rows.Row>) {
  proved require state.staging.is_valid(),
    other.staging.is_valid(),
    state.staging.has_same_batch(other.staging, account, name),
    state.records.has_same_account(other.records, account)
  claim succeeds == (state.staging.stored(account, name) is not none)
  claim if succeeds { identical(result.0, state.read_batch(account, name, tables)) }
  claim if succeeds { identical(result.1, other.read_batch(account, name, tables)) }
  claim if succeeds { identical(result.0, result.1) }

  _ = list_rules_both(state.staging, other.staging, account, name)
  readings = state.staging.parse_rows(account, name, tables)
  other_readings = other.staging.parse_rows(account, name, tables)
  prove every i in 0..readings.plain.size { identical(readings.at(i), other_readings.at(i)) }
  prove identical(readings.plain, other_readings.plain)
  spec plain = readings.plain
  prove every i in 0..plain.size {
    identical(
      load_rules.chosen(readings.at(i), plain, state.records, account),
      load_rules.chosen(readings.at(i), plain, other.records, account),
    )
  } by {
    load_rules.is_chosen_alike(readings.at(i), plain, plain, state.records, other.records, account)
  }

  (state.read_batch(account, name, tables), other.read_batch(account, name, tables))
}

pub type Decision = decided(List<Outcome>) | refused(Refusal)

pub fn decision(state: State, account: Str, name: Str) -> Decision {
  :decided(state.outcomes(account, name) catch refusal { return :refused(refusal) })
}

// A batch's outcomes don't depend on the account's other batches either.
pub fn decide_both(state: State, other: State, account: Str, name: Str) -> (Decision, Decision) {
  proved require state.staging.is_valid(),
    other.staging.is_valid(),
    identical(state.schema(account), other.schema(account)),
    state.staging.has_same_batch(other.staging, account, name),
    state.records.has_same_account(other.records, account)
  claim identical(result.0, decision(state, account, name))
  claim identical(result.1, decision(other, account, name))
  claim identical(result.0, result.1)

  prove identical(
    state.staging.stored_report(account, name),
    other.staging.stored_report(account, name),
  )
  decisions = (decision(state, account, name), decision(other, account, name))
  tables = state.schema(account)
  (batch, _) = read_both(state, other, account, name, tables) catch _ { return decisions }
  _ = plan.decide_ignores_others(batch, tables, state.records, other.records, account)
  decisions
}

fn row_page_both(
  staging: Batches,
  other: Batches,
  account: Str,
  name: Str,
  outcomes: [Outcome],
  held_rows: [Int],
  filter: RowFilter,
  paging: Paging,
) -> ((Page, Bool), (Page, Bool)) {
  proved require staging.is_valid(),
    other.is_valid(),
    staging.has_same_batch(other, account, name),
    outcomes.size == staging.sent(account, name)
  claim succeeds
    and identical(result.0, row_page(staging, account, name, outcomes, held_rows, filter, paging))
  claim succeeds
    and identical(result.1, row_page(other, account, name, outcomes, held_rows, filter, paging))
  claim succeeds and identical(result.0, result.1)

  (page, has_more) = row_page(staging, account, name, outcomes, held_rows, filter, paging)
  (other_page, other_has_more) = row_page(other, account, name, outcomes, held_rows, filter, paging)
  spec total = listed_rows(outcomes, filter, paging.after, outcomes.size).size
  proof replies.pages_agree(page, has_more, other_page, other_has_more, total)
  ((page, has_more), (other_page, other_has_more))
}

fn root_causes_both(
  staging: Batches,
  other: Batches,
  account: Str,
  name: Str,
  outcomes: [Outcome],
) -> (List<Cause?>, List<Cause?>) {
  proved require staging.is_valid(),
    other.is_valid(),
    staging.has_same_batch(other, account, name),
    outcomes.size == staging.sent(account, name)
  claim succeeds and identical(result.0, root_causes(staging, account, name, outcomes))
  claim succeeds and identical(result.1, root_causes(other, account, name, outcomes))
  claim succeeds and identical(result.0, result.1)

  (root_causes(staging, account, name, outcomes), root_causes(other, account, name, outcomes))
}

fn record_page_both(
  records: Records,
  other: Records,
  account: Str,
  table: Table,
  limit: PageSize,
  after: RecordId?,
) -> ((Page, Bool), (Page, Bool)) {
  proved require records.has_same_account(other, account)
  claim identical(result.0, record_page(records, account, table, limit, after))
  claim identical(result.1, record_page(other, account, table, limit, after))
  claim identical(result.0, result.1)

  walk = records.walk(account, table.name, after)
  other_walk = other.walk(account, table.name, after)
  spec listed = records.in_order(walk.rows_left())
  spec other_listed = other.in_order(other_walk.rows_left())
  prove every key: RecordKey {
    identical(walk.rows_left().get(key), other_walk.rows_left().get(key))
  }

  prove every key: RecordKey { walk.rows_left().get(key) is none or key.0 == account }
  prove every item in listed { other_listed.has(item) }
  proof same_members_sorted(listed, other_listed, (a, b) => a.0 < b.0)

  (page, has_more) = record_page(records, account, table, limit, after)
  (other_page, other_has_more) = record_page(other, account, table, limit, after)
  proof replies.pages_agree(page, has_more, other_page, other_has_more, listed.size)
  ((page, has_more), (other_page, other_has_more))
}
