// The steps of privacy.stet's proof that look inside `decide` and `apply`. None of this runs.
part of plan

// Every outcome, with its cause, depends on this account's records alone.
pub fn decide_ignores_others(
  batch: [Row],
  schema: Schema,
  records: Records,
  other: Records,
  account: Str,
) -> (List<Outcome>, List<Outcome>) {
  proved require records.has_same_account(other, account)
  claim identical(result.0, decide(batch, schema, records, account))
  claim identical(result.1, decide(batch, schema, other, account))
  claim identical(result.0, result.1)

  // These calls show that the ones in `decide`'s last claim return.
  groups = group_by_id(batch)
  faults = batch.map(row => find_fault(row, batch, groups, schema, records, account))
  _ = holds.trace_rejections(nodes_for(batch, faults))

  prove identical(
    faults,
    batch.map(row => first_fault(row, batch, groups, schema, records, account)),
  )
  prove identical(faults, batch.map(row => first_fault(row, batch, groups, schema, other, account)))
  prove every i in 0..batch.size {
    identical(effect_of(batch, i, records, account), effect_of(batch, i, other, account))
  }

  (decide(batch, schema, records, account), decide(batch, schema, other, account))
}

// What a commit writes, and so its size, depends on this account's records alone.
pub fn apply_ignores_others(
  batch: [Row],
  outcomes: [Outcome],
  records: Records,
  other: Records,
  account: Str,
) -> (Records, Records) {
  proved require records.has_same_account(other, account)
  proved require is_writable(outcomes, batch, records, account),
    is_writable(outcomes, batch, other, account)
  claim identical(result.0, applied(batch, outcomes, records, account))
  claim identical(result.1, applied(batch, outcomes, other, account))
  claim result.0.has_same_account(result.1, account)

  loaded = applied(batch, outcomes, records, account)
  other_loaded = applied(batch, outcomes, other, account)
  prove every n in 0..batch.size + 1 {
    apply.given(batch, outcomes, records, account)
      .after(n).records
      .has_same_account(apply.given(batch, outcomes, other, account).after(n).records, account)
  }

  (loaded, other_loaded)
}
