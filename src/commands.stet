// Carries out the commands on a State, and returns their replies. Nothing here waits.
import json
import ./plan { Outcome }
import ./protocol { PageSize, Paging, Query, RowFilter, Write }
import ./refusal { Refusal }
import ./replies { Page }
import ./rows
import ./schema { Schema, Table }
import ./state { State }
import ./values { RecordId }

// This edits a draft, which is discarded if the command is refused.
pub fn write(edit state: State, account: Str, command: Write) -> Text {
  // No command changes anything of another account's, and only a commit changes a record.
  claim every other: Text { other == account or state.has_same_account(old state, other) }
  claim command is :commit(_, _) or identical(state.records, (old state).records)

  match command {
    :define(tables) => state.define(account, tables)
    :open(batch) => state.staging.open(account, batch)
    :append(batch, first, lines) => state.staging.append(account, batch, first, lines)
    :repair(batch, row, line) => state.staging.repair(account, batch, row, line)
    :commit(batch, allowed) => return replies.counts(state.commit(account, batch, allowed))
    :discard(batch) => state.staging.discard(account, batch)
  }

  "OK"
}

pub fn answer(state: State, account: Str, query: Query) -> Text {
  match query {
    :tables => replies.tables(state.schema(account))
    :batches => replies.batch_list(state.staging.list(account))
    :status(batch) => replies.counts(plan.count(state.outcomes(account, batch)))
    :rows(batch, filter, paging) => list_rows(state, account, batch, filter, paging)
    :get(table, key) => get_record(state, account, table, key)
    :records(table, limit, after_key) => list_records(state, account, table, limit, after_key)
  }
}

fn list_rows(state: State, account: Str, batch: Str, filter: RowFilter, paging: Paging) -> Text {
  outcomes = state.outcomes(account, batch)
  var held_rows = List.filled(outcomes.size, 0)
  for outcome in outcomes {
    if outcome is :held(_, root) { held_rows[root] += 1 }
  }

  var page = Page(paging.limit)
  for index, outcome in outcomes {
    if index < paging.after or not is_shown(outcome, filter) { continue }
    if page.is_full() { return page.finish(has_more: true) }
    line = state.staging.line(account, batch, index + 1)
    page.add(replies.staged_row(outcomes, index, held_rows[index], line))
  }

  page.finish(has_more: false)
}

fn is_shown(outcome: Outcome, filter: RowFilter) -> Bool {
  match filter {
    :any_outcome => true
    :rejected => outcome.is_rejected()
    :faulty => outcome is :faulty(_)
  }
}

fn get_record(state: State, account: Str, table_name: Str, key: Str) -> Text {
  schema = state.schema(account)
  table = find_table(schema, table_name)
  id = parse_key(schema, table, key)
  record = state.records.get(account, id)
    else fail Refusal { code: :missing, message: "there's no such record" }
  "OK {replies.record(table, id.key, record)}"
}

fn list_records(
  state: State,
  account: Str,
  table_name: Str,
  limit: PageSize,
  after_key: Text?,
) -> Text {
  schema = state.schema(account)
  table = find_table(schema, table_name)
  after = after_key.map(key => parse_key(schema, table, key))
  var page = Page(limit)
  for stored in state.records.walk(account, table.name, after) {
    if page.is_full() { return page.finish(has_more: true) }
    page.add(replies.record(table, stored.key().2, stored.value()))
  }

  page.finish(has_more: false)
}

fn find_table(schema: Schema, name: Str) -> Table {
  schema.tables.get(name) else fail Refusal { code: :missing, message: "there's no table {name}" }
}

fn parse_key(schema: Schema, table: Table, key: Str) -> RecordId {
  invalid = Refusal { code: :key, message: "that isn't a key of {table.name} in JSON" }
  document = json.parse(key) catch _ { fail invalid }
  rows.read_key(schema, table, document.root()) else fail invalid
}
