// Counts the changes that could alter a batch's outcomes, to tell whether earlier ones still hold.
import server/store

// It never goes back to an earlier value while the server runs. `account` counts the changes that
// may matter to any batch, and `batch` counts this one's own since the last of those.
pub data Revision { account: Int, batch: Int }

pub spec fn Revision.is_after(self, other: Revision) -> Bool {
  @account > other.account or (@account == other.account and @batch > other.batch)
}

// They aren't saved, since no outcomes that were worked out outlast the process either.
pub type Revisions {
  accounts: store.Table<Text, Int, store.Unsaved> = store.Table(),
  batches: store.Table<(Text, Text), Int, store.Unsaved> = store.Table(),  // by account and name
}

pub Revisions is store.Tables

pub fn Revisions.new() -> Revisions { Revisions {} }

pub fn Revisions.of(self, account: Str, name: Str) -> Revision {
  Revision { account: @accounts.get(account) else 0, batch: @batches.get((account, name)) else 0 }
}

// This batch has a later revision than it had, and none has an earlier one.
pub spec fn Revisions.advances(self, before: Revisions, account: Str, name: Str) -> Bool {
  @of(account, name).is_after(before.of(account, name)) and every owner: Text {
    every other: Text { not before.of(owner, other).is_after(@of(owner, other)) }
  }
}

pub fn Revisions.advance_batch(edit self, account: Str, name: Str) {
  claim @advances(old self, account, name)

  @batches.put((account, name), @of(account, name).batch + 1)
}

pub fn Revisions.advance_account(edit self, account: Str) {
  claim every name: Text { @advances(old self, account, name) }

  @accounts.put(account, (@accounts.get(account) else 0) + 1)
  _ = @batches.remove_range(:under(account))
}
