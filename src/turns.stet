// Limits how many commands hold a whole batch in memory at once, and shares that room among the
// accounts.
import fnv
import runtime
import server/listener { Connection }
import server/slots

pub table Work | max_running: Int | max_per_account: Int {
  upload       | 32               | 8
  review       | 2                | 1
}

// From now on, this connection waits in line as one of the account's.
pub fn join_as(account: Str) { runtime.set_tenant(Int(fnv.hash_32(account)) + 1) }

// Runs `work` when there's room. If that takes too long, the connection is told so and closed.
pub fn run<E>(
  edit connection: Connection,
  kind: Work,
  work: fn(edit Connection) -> Text fails E,
) -> Text {
  connection.flush()
  slots.run_when_free(
    kind.name,
    () => kind.max_running,
    1m,
    kind.max_per_account,
    () => work(edit connection),
  ) else fail listener.EndReason.full
}
