// Keeps a batch's outcomes from one page of a listing to the next, for all of its account's
// connections.
import server/config
import server/store
import ./plan { Outcome }
import ./revisions { Revision }
import ./state { State }

data Entry { revision: Revision, outcomes: Frozen<List<Outcome>> }

pub type Cache { entries: Map<Text, Map<Text, Entry>> = Map() }  // by account and then batch

pub shared port Kept = Cache { get, put, forget }

pub fn Cache.new() -> Cache { Cache {} }

// Returns what `state.outcomes` does, and only works that out if the batch has a new revision.
pub fn outcomes(state: Frozen<State>, account: Str, name: Str) -> Frozen<List<Outcome>> {
  revision = state.staging.revisions.of(account, name)
  if Kept.get(account, name, revision) is some(kept) { return kept }

  decided = Frozen.of(store.read_state(state, now => now.outcomes(account, name)))
  if config.has_memory_for_growth() { Kept.put(account, name, revision, decided) }
  decided
}

fn Cache.get(self, account: Str, name: Str, revision: Revision) -> Frozen<List<Outcome>>? {
  entry = try (try @entries.get(account)).get(name)
  if entry.revision == revision { entry.outcomes } else { none }
}

// A DISCARD advances its account's revision, so this leaves no more entries than it has batches.
fn Cache.put(
  edit self,
  account: Str,
  name: Str,
  revision: Revision,
  take outcomes: Frozen<List<Outcome>>,
) {
  edit entries = @entries.get_or_insert(account, Map())
  entries.retain((_, entry) => entry.revision.account == revision.account)
  entries.put(name, Entry { revision, outcomes })
}

pub fn Cache.forget(edit self, account: Str) { @entries.swap_remove(account) }
