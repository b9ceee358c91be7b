// Carries out the commands on a State, and returns their replies. Nothing here waits.
part privacy

import json
import ./batches { Batch, Batches }
import ./cleaning { ColumnRule }
import ./load_rules
import ./names { Name }
import ./plan { Outcome }
import ./protocol { PageSize, Paging, Query, RowFilter, Write }
import ./records { RecordKey, Records }
import ./refusal { Refusal }
import ./replies { Page }
import ./reviews { Review, Reviews }
import ./rows
import ./schema { Schema, Table }
import ./state { State }
import ./summary { Cause }
import ./values { RecordId }

// This edits a draft, which is discarded if the command is refused.
pub fn write(edit state: State, account: Str, command: Write) -> Text {
  // No command changes anything of another account's, and only a commit changes a record.
  claim every other: Text { other == account or state.has_same_account(old state, other) }
  claim command is :commit(_, _) or identical(state.records, (old state).records)

  claim if succeeds and (old state).staging.is_valid() { state.staging.is_valid() }
  claim if succeeds { state.follows(old state) }

  // A batch is sent, repaired and committed just as the client asked.
  claim before Batches.append(_, _, batch, first, lines) { command == :append(batch, first, lines) }
  claim before Batches.repair(_, _, batch, row, line) { command == :repair(batch, row, line) }
  claim before State.commit(_, _, batch, allowed, _) { command == :commit(batch, allowed) }

  // CLEAN sets the rule of the column that it names, and changes nothing if it's refused.
  claim before Batches.set_rule(_, _, batch, table, column, _) {
    command is :clean(named_batch, named_table, named_column, _)
      and named_batch == batch
      and named_table == table
      and named_column == column
  }

  claim if fails and command is :clean(_, _, _, _) { identical(state, old state) }

  // OK means that it was done.
  claim if succeeds and command is :append(_, _, _) { Batches.append returned _ }
  claim if succeeds and command is :repair(_, _, _) { Batches.repair returned _ }
  claim if succeeds and command is :clean(_, _, _, _) { Batches.set_rule returned _ }
  claim if succeeds and command is :commit(_, _) { State.commit returned _ }

  match command {
    :define(tables) => state.define(account, tables)
    :open(batch) => state.staging.open(account, batch)
    :append(batch, first, lines) => state.staging.append(account, batch, first, lines)
    :repair(batch, row, line) => state.staging.repair(account, batch, row, line)
    :clean(batch, table, column, rule) => clean(edit state, account, batch, table, column, rule)
    :commit(batch, allowed) => return replies.counts(state.commit(account, batch, allowed))
    :discard(batch) => state.staging.discard(account, batch)
  }

  "OK"
}

fn clean(edit state: State, account: Str, batch: Str, table: Str, column: Str, rule: Str) {
  _ = state.staging.get_open(account, batch)
  definition = find_table(state.schema(account), table)
  column_type = definition.columns.get(column)
    else fail Refusal { code: :missing, message: "{table} has no column {column}" }
  sent = cleaning.parse(rule, column_type, definition.is_key(column))
  state.staging.set_rule(account, batch, table, column, sent)
}

// `new_review` is one that had to be worked out for a page, and is worth keeping for the next.
pub data Answer { reply: Text, new_review: Review? = none }

pub fn answer(state: State, kept: Reviews, account: Str, query: Query) -> Answer {
  reply = match query {
    :tables => replies.tables(state.schema(account))
    :batches => replies.batch_list(state.staging.list(account))
    :status(batch) => replies.counts(plan.count(state.outcomes(account, batch)))
    :rows(batch, filter, paging) => return list_rows(state, kept, account, batch, filter, paging)
    :summary(batch, limit) => summarize(state, account, batch, limit)
    :rules(batch) => replies.rule_list(state.staging.list_rules(account, batch))
    :get(table, key) => get_record(state, account, table, key)
    :records(table, limit, after_key) => list_records(state, account, table, limit, after_key)
  }

  Answer { reply }
}

fn list_rows(
  state: State,
  kept: Reviews,
  account: Str,
  batch: Str,
  filter: RowFilter,
  paging: Paging,
) -> Answer {
  current = kept.current(state, account, batch)
  review = current else Review.of(state, account, batch)
  outcomes = review.outcomes.value
  held_rows = count_held_rows(outcomes)
  (page, has_more) = row_page(state.staging, account, batch, outcomes, held_rows, filter, paging)
  Answer { reply: page.finish(has_more), new_review: if current is none { review } else { none } }
}

// Returns how many rows are traced to each one.
fn count_held_rows(outcomes: [Outcome]) -> List<Int> {
  var held_rows = List.filled(outcomes.size, 0)
  for outcome in outcomes {
    if outcome is :held(_, root) { held_rows[root] += 1 }
  }

  held_rows
}

// The indexes of those of the first `count` rows that a listing has.
spec fn listed_rows(outcomes: [Outcome], filter: RowFilter, after: Size, count: Int) -> [Size] {
  require 0 <= count <= outcomes.size <= 1 << 48
  decreases count
  claim every index in result { index < count }
  claim every earlier in 0..count {
    listed_rows(outcomes, filter, after, earlier).is_prefix_of(result)
  }

  if count == 0 { return [] }
  before = listed_rows(outcomes, filter, after, count - 1)
  last: Size = count - 1
  if last >= after and is_shown(outcomes[last], filter) { before + [last] } else { before }
}

// Returns a page of rows, and whether there are more.
fn row_page(
  staging: Batches,
  account: Str,
  batch: Str,
  outcomes: [Outcome],
  held_rows: [Int],
  filter: RowFilter,
  paging: Paging,
) -> (Page, Bool) {
  spec listed = listed_rows(outcomes, filter, paging.after, outcomes.size)
  claim if staging.is_valid() and outcomes.size == staging.sent(account, batch) { succeeds }
  claim if succeeds { result.0.starts_listing(listed.size, paging.limit, result.1) }
  claim if succeeds {
    every i, item in result.0.items {
      staging.stored_line(account, batch, listed[i]) is some(line)
        and item == replies.staged_row(outcomes, listed[i], held_rows[listed[i]], line)
    }
  }

  var page = Page(paging.limit)
  for index, outcome in outcomes {
    invariant page.limit == paging.limit and page.was_never_full()
    invariant page.items.size == listed_rows(outcomes, filter, paging.after, index).size
    invariant every i, item in page.items {
      staging.stored_line(account, batch, listed[i]) is some(line)
        and item == replies.staged_row(outcomes, listed[i], held_rows[listed[i]], line)
    }

    if index < paging.after or not is_shown(outcome, filter) { continue }
    prove page.items.size < listed.size and listed[page.items.size] == index
    if page.is_full() { return (page, true) }
    line = staging.line(account, batch, index + 1)
    page.add(replies.staged_row(outcomes, index, held_rows[index], line))
  }

  (page, false)
}

fn is_shown(outcome: Outcome, filter: RowFilter) -> Bool {
  match filter {
    :any_outcome => true
    :rejected => outcome.is_rejected()
    :faulty => outcome is :faulty(_)
  }
}

fn summarize(state: State, account: Str, batch: Str, limit: PageSize) -> Text {
  outcomes = state.outcomes(account, batch)
  causes = root_causes(state.staging, account, batch, outcomes)
  replies.summary_page(summary.groups(outcomes, causes), limit)
}

// An outcome doesn't say which table its row is for, so that's read from the line.
fn root_causes(staging: Batches, account: Str, batch: Str, outcomes: [Outcome]) -> List<Cause?> {
  claim if staging.is_valid() and outcomes.size == staging.sent(account, batch) { succeeds }
  claim if succeeds { result.size == outcomes.size }
  claim if succeeds {
    every i, cause in result {
      if outcomes[i] is :faulty(fault) {
        staging.stored_line(account, batch, i) is some(line) and cause == Cause.of(fault, line)
      } else {
        cause is none
      }
    }
  }

  var causes = List<Cause?>()
  for index, outcome in outcomes {
    causes.push(
      if outcome is :faulty(fault) {
        Cause.of(fault, staging.line(account, batch, index + 1))
      } else {
        none
      }
    )
  }

  causes
}

fn get_record(state: State, account: Str, table_name: Str, key: Str) -> Text {
  schema = state.schema(account)
  table = find_table(schema, table_name)
  id = parse_key(schema, table, key)
  record = state.records.get(account, id)
    else fail Refusal { code: :missing, message: "there's no such record" }
  "OK {replies.record(table, id.key, record)}"
}

fn list_records(
  state: State,
  account: Str,
  table_name: Str,
  limit: PageSize,
  after_key: Text?,
) -> Text {
  schema = state.schema(account)
  table = find_table(schema, table_name)
  after = after_key.map(key => parse_key(schema, table, key))
  (page, has_more) = record_page(state.records, account, table, limit, after)
  page.finish(has_more)
}

// Returns a page of records, and whether there are more.
fn record_page(
  records: Records,
  account: Str,
  table: Table,
  limit: PageSize,
  after: RecordId?,
) -> (Page, Bool) {
  spec listed = records.in_order(records.walk(account, table.name, after).rows_left())
  claim result.0.starts_listing(listed.size, limit, result.1)
  claim every i, item in result.0.items {
    item == replies.record(table, listed[i].0.2, listed[i].1)
  }

  var page = Page(limit)
  for stored in records.walk(account, table.name, after) {
    invariant page.limit == limit and page.was_never_full() and page.items.size <= listed.size
    invariant every key: RecordKey {
      (_rest.rows_left().get(key) is not none)
        == any i in page.items.size..listed.size { listed[i].0 == key }
    }

    invariant page.items.size == listed.size
      or _rest.rows_left().get(listed[page.items.size].0) is not none

    prove page.items.size < listed.size
    prove stored.key() == listed[page.items.size].0
    prove identical(stored.value(), listed[page.items.size].1)
    if page.is_full() { return (page, true) }
    page.add(replies.record(table, stored.key().2, stored.value()))
  }

  (page, false)
}

fn find_table(schema: Schema, name: Str) -> Table {
  schema.tables.get(name) else fail Refusal { code: :missing, message: "there's no table {name}" }
}

fn parse_key(schema: Schema, table: Table, key: Str) -> RecordId {
  invalid = Refusal { code: :key, message: "that isn't a key of {table.name} in JSON" }

  // The parser would turn half a surrogate pair into U+FFFD, and so find another record.
  if json.has_lone_surrogate(key) { fail invalid }
  document = json.parse(key) catch _ { fail invalid }
  rows.Reader(schema).read_key(table.name, document.root()) else fail invalid
}
