// A review is what committing a batch would do with each of its rows. It's slow to work out, so
// it's kept from one page of a listing to the next, for all of its account's connections.
import ./plan { Outcome }
import ./revisions { Revision }
import ./state { State }

// Only `Review.of` makes one. It has the outcomes of the account and batch that it names, as they
// were in the state `source`.
pub type Review {
  pub readonly account: Text,
  pub readonly batch: Text,
  pub readonly revision: Revision,
  pub readonly outcomes: Frozen<List<Outcome>>,
  pub readonly source: ProofOnly<State>,
}
  claim @revision == @source.staging.revisions.of(@account, @batch)
  claim identical(outcomes_in(@source, @account, @batch), some(@outcomes.value))

fn outcomes_in(state: State, account: Str, batch: Str) -> List<Outcome>? {
  state.outcomes(account, batch) catch _ { none }
}

pub fn Review.of(state: State, account: Str, batch: Str) -> Review {
  Review {
    account,
    batch,
    revision: state.staging.revisions.of(account, batch),
    outcomes: Frozen.of(state.outcomes(account, batch)),
    source: proof_only(state),
  }
}

// At most one review of each batch, each under its own account and name.
pub type Reviews { by_batch: Map<(Text, Text), Review> = Map() }
  claim every key, review in @by_batch { key.0 == review.account and key.1 == review.batch }

pub const no_reviews = Reviews {}

pub spec fn Reviews.stored(self, account: Text, batch: Text) -> Review? {
  @by_batch.get((account, batch))
}

// Returns the batch's review, unless it has had a new revision since.
pub fn Reviews.current(self, state: State, account: Str, batch: Str) -> Review? {
  claim if result is some(review) {
    review.account == account
      and review.batch == batch
      and review.revision == state.staging.revisions.of(account, batch)
  }

  claim (result is not none)
    == (@stored(account, batch)?.revision == state.staging.revisions.of(account, batch))

  review = try @by_batch.get((account, batch))
  if review.revision == state.staging.revisions.of(account, batch) { review } else { none }
}

fn Reviews.keep(edit self, take review: Review) {
  @by_batch.put((copy review.account, copy review.batch), review)
}

fn Reviews.forget(edit self, account: Str) { @by_batch.retain((key, _) => key.0 != account) }

// ## Sharing them among the connections

pub type Cache { reviews: Frozen<Reviews> = Frozen.of(Reviews {}) }

pub shared port Kept = Cache { all, keep, forget }

pub fn Cache.new() -> Cache { Cache {} }

pub fn Cache.all(self) -> Frozen<Reviews> { @reviews }

pub fn Cache.keep(edit self, take review: Review) { @reviews.edit_value(all => all.keep(review)) }

pub fn Cache.forget(edit self, account: Str) { @reviews.edit_value(all => all.forget(account)) }
