// Carries out the commands on a State, and returns their replies. Nothing here waits.
import ./plan { Outcome }
import ./protocol { Paging, Query, RowFilter, Write }
import ./replies { Page }
import ./state { State }

// This edits a draft, which is discarded if the command is refused.
pub fn write(edit state: State, account: Str, command: Write) -> Text {
  match command {
    :define(tables) => state.define(account, tables)
    :open(batch) => state.staging.open(account, batch)
    :append(batch, first, lines) => state.staging.append(account, batch, first, lines)
    :repair(batch, row, line) => state.staging.repair(account, batch, row, line)
    :commit(batch, allowed) => return replies.counts(state.commit(account, batch, allowed))
    :discard(batch) => state.staging.discard(account, batch)
  }

  "OK"
}

pub fn answer(state: State, account: Str, query: Query) -> Text {
  match query {
    :tables => replies.tables(state.schema(account))
    :batches => replies.batch_list(state.staging.list(account))
    :status(batch) => replies.counts(plan.count(state.outcomes(account, batch)))
    :rows(batch, filter, paging) => list_rows(state, account, batch, filter, paging)
  }
}

fn list_rows(state: State, account: Str, batch: Str, filter: RowFilter, paging: Paging) -> Text {
  outcomes = state.outcomes(account, batch)
  var held_rows = List.filled(outcomes.size, 0)
  for outcome in outcomes {
    if outcome is :held(_, root) { held_rows[root] += 1 }
  }

  var page = Page(paging.limit)
  for index, outcome in outcomes {
    if index < paging.after or not is_shown(outcome, filter) { continue }
    if page.is_full() { return page.finish(has_more: true) }
    line = state.staging.line(account, batch, index + 1)
    page.add(replies.staged_row(outcomes, index, held_rows[index], line))
  }

  page.finish(has_more: false)
}

fn is_shown(outcome: Outcome, filter: RowFilter) -> Bool {
  match filter {
    :any_outcome => true
    :rejected => outcome.is_rejected()
    :faulty => outcome is :faulty(_)
  }
}
