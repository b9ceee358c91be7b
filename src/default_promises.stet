// The promises that have to allow for defaults, since what's stored decides which rows get those.
// Nothing calls this code.
part of promises

// A new record has just the values of its row with the defaults filled in. A stored one gets the
// values of its row with the gaps left out, and keeps all of its others.
spec fn is_loaded_rightly(
  reading: Reading,
  outcome: Outcome,
  before: Records,
  after: Records,
  account: Str,
) -> Bool {
  id = reading.plain.id() else return outcome.is_rejected()
  if outcome.is_rejected() {
    return identical(after.stored(account, id), before.stored(account, id))
  }

  if before.stored(account, id) is none {
    return is_whole_record(reading.filled else reading.plain, after, account)
  }

  is_merged(reading.plain, before, after, account)
}

pub fn defaults_reach_only_new_records(
  readings: Readings,
  schema: Schema,
  records: Records,
  account: Str,
) -> ProofOnly<Bool> fails nothing {
  claim result

  batch = defaults.choose(copy readings, records, account)
  outcomes = plan.decide(batch, schema, records, account)
  loaded = plan.applied(batch, outcomes, records, account)
  prove every i in 0..batch.size {
    is_loaded_rightly(readings.at(i), outcomes[i], records, loaded, account)
  } by {
    row_is_loaded_rightly(i, readings, batch, outcomes, records, loaded, account)
  }

  proof_only(
    every i in 0..batch.size {
      is_loaded_rightly(readings.at(i), outcomes[i], records, loaded, account)
    }
  )
}

// A second load rejects the same rows, finds all the others unchanged, and writes nothing, even
// though the records that were new are now stored.
pub fn second_load_changes_nothing(
  readings: Readings,
  schema: Schema,
  records: Records,
  account: Str,
) -> ProofOnly<Bool> fails nothing {
  claim result

  batch = defaults.choose(copy readings, records, account)
  first = plan.decide(batch, schema, records, account)
  between = plan.applied(batch, first, records, account)
  again = defaults.choose(copy readings, between, account)
  second = plan.decide(again, schema, between, account)
  after = plan.applied(again, second, between, account)

  proof rows_are_reread(readings, batch, first, again, records, between, account)
  proof reread_rows_keep_faults(batch, first, again, schema, records, between, account)
  proof reread_rows_keep_verdicts(batch, first, again, second, schema, records, between, account)
  proof_only(
    identical(after, between) and every i in 0..batch.size {
      if first[i].is_rejected() { second[i].is_rejected() } else { second[i] is :unchanged }
    }
  )
}

// The same lines in any order get the same defaults, so `order_does_not_matter` applies to them.
pub fn order_does_not_decide_defaults(
  readings: Readings,
  shuffled: Readings,
  records: Records,
  account: Str,
) -> ProofOnly<Bool> fails nothing {
  proved require is_permutation(readings.list(), shuffled.list())
  claim result

  batch = defaults.choose(copy readings, records, account)
  other = defaults.choose(copy shuffled, records, account)
  prove identical(readings.plain, readings.list().map(reading => reading.plain))
  prove identical(shuffled.plain, shuffled.list().map(reading => reading.plain))
  prove every reading in shuffled.list() {
    identical(
      chosen(reading, readings.plain, records, account),
      chosen(reading, shuffled.plain, records, account),
    )
  } by {
    load_rules.is_chosen_alike(reading, readings.plain, shuffled.plain, records, records, account)
  }

  prove identical(
    batch,
    readings.list().map(reading => chosen(reading, readings.plain, records, account)),
  )
  prove identical(
    other,
    shuffled.list().map(reading => chosen(reading, readings.plain, records, account)),
  )

  // Both batches come from one function of each reading, and that keeps them permutations.
  proof permutation_map(
    readings.list(),
    shuffled.list(),
    reading => chosen(reading, readings.plain, records, account),
  )
  proof_only(is_permutation(batch, other))
}

// ## Lemmas

// The rows of a record that's written are all accepted, and all differ from what was stored.
proof fn duplicates_are_written(
  i: Int,
  batch: [Row],
  outcomes: [Outcome],
  records: Records,
  account: Str,
) {
  require 0 <= i < batch.size, plan.is_writable(outcomes, batch, records, account)
  require rejections_spread(outcomes, batch)
  claim if batch[i].id() is some(id) and is_written(id, outcomes, batch) {
    not outcomes[i].is_rejected() and not is_stored(batch[i], records, account)
  }
}

proof fn row_is_loaded_rightly(
  i: Int,
  readings: Readings,
  batch: [Row],
  outcomes: [Outcome],
  before: Records,
  after: Records,
  account: Str,
) {
  require 0 <= i < batch.size, are_chosen(batch, readings, before, account)
  require plan.is_writable(outcomes, batch, before, account), rejections_spread(outcomes, batch)
  require is_loaded(outcomes, batch, before, after, account)
  claim is_loaded_rightly(readings.at(i), outcomes[i], before, after, account)

  duplicates_are_written(i, batch, outcomes, before, account)
  if readings.plain[i].id() is some(id) and before.stored(account, id) is not none {
    load_rules.stored_row_is_chosen(readings.at(i), id, readings.plain, before, account)
  }
}

// A rejected row is read as it was. An accepted one is stored, and has no new reference or
// conflict.
spec fn is_reread(
  batch: [Row],
  first: [Outcome],
  again: [Row],
  between: Records,
  account: Str,
) -> Bool {
  first.size == batch.size and again.size == batch.size and every i in 0..batch.size {
    if first[i].is_rejected() {
      identical(again[i], batch[i])
    } else {
      again[i].id() == batch[i].id()
        and is_stored(again[i], between, account)
        and (every target: RecordId {
          if refers_to(again[i], target) { refers_to(batch[i], target) }
        })
        and every j in 0..batch.size { not conflicts(again[i], again[j]) }
    }
  }
}

proof fn rows_are_reread(
  readings: Readings,
  batch: [Row],
  first: [Outcome],
  again: [Row],
  before: Records,
  between: Records,
  account: Str,
) {
  require are_chosen(batch, readings, before, account),
    are_chosen(again, readings, between, account)
  require plan.is_writable(first, batch, before, account), rejections_spread(first, batch)
  require is_loaded(first, batch, before, between, account)
  claim is_reread(batch, first, again, between, account)

  prove every i in 0..batch.size {
    batch[i].id() == readings.plain[i].id() and again[i].id() == batch[i].id()
  }

  // The rows of a record that wasn't written are read as they were.
  prove every i in 0..batch.size {
    identical(again[i], batch[i]) or (batch[i].id() is some(id) and is_written(id, first, batch))
  } by {
    load_rules.is_chosen_alike(
      readings.at(i),
      readings.plain,
      readings.plain,
      before,
      between,
      account,
    )
  }

  prove every i in 0..batch.size {
    if batch[i].id() is some(id) and is_written(id, first, batch) {
      not first[i].is_rejected() and not is_stored(batch[i], before, account)
    }
  } by {
    duplicates_are_written(i, batch, first, before, account)
  }

  prove every i in 0..batch.size {
    first[i].is_rejected() or is_stored(batch[i], between, account)
  }

  // Those of one that was keep the values that they had, in just the columns that any of them gave.
  prove every i in 0..batch.size {
    if batch[i].id() is some(id) and is_written(id, first, batch) {
      has_given_cells(again[i], batch[i], readings.plain)
    }
  } by {
    written_row_is_reread(i, readings, batch, first, again, before, between, account)
  }

  prove every i in 0..batch.size {
    every j in 0..batch.size {
      if not first[i].is_rejected() { not conflicts(again[i], again[j]) }
    }
  } by {
    if batch[i].id() is some(id) and batch[j].id() == id and is_written(id, first, batch) {
      duplicates_still_agree(batch[i], batch[j], again[i], again[j], readings.plain)
    }
  }
}

proof fn duplicates_still_agree(
  loaded: Row,
  other_loaded: Row,
  row: Row,
  other: Row,
  plain_rows: [Row],
) {
  require has_given_cells(row, loaded, plain_rows), has_given_cells(other, other_loaded, plain_rows)
  claim if not conflicts(loaded, other_loaded) { not conflicts(row, other) }
}

// `row` has those of `loaded`'s values whose columns are given by a row for the same record.
spec fn has_given_cells(row: Row, loaded: Row, plain_rows: [Row]) -> Bool {
  loaded is :valid(id, cells)
    and row is :valid(own_id, own)
    and own_id == id
    and every column: Text {
      own.get(column) == if is_given(id, column, plain_rows) { cells.get(column) } else { none }
    }
}

proof fn written_row_is_reread(
  i: Int,
  readings: Readings,
  batch: [Row],
  first: [Outcome],
  again: [Row],
  before: Records,
  between: Records,
  account: Str,
) {
  require 0 <= i < batch.size
  require are_chosen(batch, readings, before, account),
    are_chosen(again, readings, between, account)
  require plan.is_writable(first, batch, before, account), rejections_spread(first, batch)
  require is_loaded(first, batch, before, between, account)
  require batch[i].id() is some(id) and is_written(id, first, batch)
  claim has_given_cells(again[i], batch[i], readings.plain)

  duplicates_are_written(i, batch, first, before, account)
  prove every j in 0..batch.size { batch[j].id() == readings.plain[j].id() }
  prove every j in 0..batch.size {
    if batch[j].id() == batch[i].id() { rows.fills(batch[j], readings.plain[j]) }
  } by {
    if batch[j].id() is some(id) and before.stored(account, id) is not none {
      load_rules.stored_row_is_chosen(readings.at(j), id, readings.plain, before, account)
    }
  }

  prove is_stored(batch[i], between, account)
  if batch[i] is :valid(id, cells) and readings.plain[i] is :valid(_, own) {
    prove every column: Text {
      if is_given(id, column, readings.plain) { cells.has(column) }
    }

    load_rules.stored_row_is_chosen(readings.at(i), id, readings.plain, between, account)
    prove every column: Text {
      load_rules.is_shared(readings.at(i), column, readings.plain, between, account)
        == (is_given(id, column, readings.plain) and not own.has(column))
    }
  }
}

proof fn reread_rows_keep_faults(
  batch: [Row],
  first: [Outcome],
  again: [Row],
  schema: Schema,
  before: Records,
  between: Records,
  account: Str,
) {
  require is_plan(first, batch, schema, before, account)
  require is_loaded(first, batch, before, between, account)
  require is_reread(batch, first, again, between, account)
  claim every i in 0..batch.size {
    has_fault(again[i], again, schema, between, account) == (first[i] is :faulty(_))
  }

  prove every i in 0..batch.size { again[i].id() == batch[i].id() }
  prove every i in 0..batch.size {
    every j in 0..batch.size {
      conflicts(again[i], again[j]) == conflicts(batch[i], batch[j])
    }
  }

  prove every i in 0..batch.size {
    every column: Text {
      dangles(again[i], column, again, between, account)
        == dangles(batch[i], column, batch, before, account)
    }
  }

  prove every i in 0..batch.size {
    every column: Text {
      lacks(again[i], column, schema, between, account)
        == lacks(batch[i], column, schema, before, account)
    }
  }
}

proof fn reread_rows_keep_verdicts(
  batch: [Row],
  first: [Outcome],
  again: [Row],
  second: [Outcome],
  schema: Schema,
  before: Records,
  between: Records,
  account: Str,
) {
  require is_plan(first, batch, schema, before, account),
    is_plan(second, again, schema, between, account)
  require is_reread(batch, first, again, between, account)
  require every i in 0..batch.size { (second[i] is :faulty(_)) == (first[i] is :faulty(_)) }
  claim every i in 0..batch.size { second[i].is_rejected() == first[i].is_rejected() }

  rejections_carry_over(second, again, first, again, schema, between, account)
  rejections_carry_over(first, batch, second, batch, schema, before, account)
}
