// Carries out the commands on a State, and returns their replies. Nothing here waits.
import ./protocol { Query, Write }
import ./replies
import ./state { State }

// This edits a draft, which is discarded if the command is refused.
pub fn write(edit state: State, account: Str, command: Write) -> Text {
  match command {
    :define(tables) => state.define(account, tables)
    :open(batch) => state.staging.open(account, batch)
    :append(batch, first, lines) => state.staging.append(account, batch, first, lines)
    :discard(batch) => state.staging.discard(account, batch)
  }

  "OK"
}

pub fn answer(state: State, account: Str, query: Query) -> Text {
  match query {
    :tables => replies.tables(state.schema(account))
    :batches => replies.batch_list(state.staging.list(account))
  }
}
