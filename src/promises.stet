// Proves the promises that compare two loads. Nothing calls this code, and main imports it so that
// `stet prove` covers it.
import ./load_rules {
  dangles, depends_on, describes, has_fault, is_loaded, is_plan, is_stored, is_written, lacks,
  leads_to,
}
import ./plan { Outcome }
import ./records { Records }
import ./rows { Row }
import ./schema { Schema }

// A second load rejects the same rows, finds all the others unchanged, and writes nothing.
pub fn second_load_changes_nothing(
  batch: [Row],
  schema: Schema,
  edit records: Records,
  account: Str,
) -> ProofOnly<Bool> fails nothing {
  claim result

  spec before = records
  first = plan.decide(batch, schema, records, account)
  plan.apply(batch, first, edit records, account)

  spec between = records
  second = plan.decide(batch, schema, records, account)
  plan.apply(batch, second, edit records, account)

  prove every row in batch {
    has_fault(row, batch, schema, between, account)
      == has_fault(row, batch, schema, before, account)
  } by {
    loading_keeps_faults(row, first, batch, schema, before, between, account)
  }

  proof rejections_carry_over(first, batch, before, second, batch, between, schema, account)
  proof rejections_carry_over(second, batch, between, first, batch, before, schema, account)
  prove every i in 0..batch.size { first[i].is_rejected() == second[i].is_rejected() }
  prove every i in 0..batch.size {
    first[i].is_rejected() or is_stored(batch[i], between, account)
  }

  prove every i in 0..batch.size { first[i].is_rejected() or second[i] is :unchanged }

  proof_only(
    identical(records, between) and every i in 0..batch.size {
      if first[i].is_rejected() { second[i].is_rejected() } else { second[i] is :unchanged }
    }
  )
}

// ## Lemmas

// A load neither cures a row's fault nor gives it one.
proof fn loading_keeps_faults(
  row: Row,
  outcomes: [Outcome],
  batch: [Row],
  schema: Schema,
  before: Records,
  after: Records,
  account: Str,
) {
  require is_plan(outcomes, batch, schema, before, account)
  require is_loaded(outcomes, batch, before, after, account)
  require any staged in batch { identical(staged, row) }
  claim has_fault(row, batch, schema, after, account)
    == has_fault(row, batch, schema, before, account)

  prove every column: Text {
    dangles(row, column, batch, after, account) == dangles(row, column, batch, before, account)
  }

  prove every column: Text {
    lacks(row, column, schema, after, account) == lacks(row, column, schema, before, account)
  }
}

spec fn has_rows_of(other: [Row], batch: [Row]) -> Bool {
  every row in batch {
    any same in other { identical(same, row) }
  }
}

// If another batch has all these rows, and at least their faults, it rejects what this one does.
proof fn rejections_carry_over(
  outcomes: [Outcome],
  batch: [Row],
  records: Records,
  other_outcomes: [Outcome],
  other: [Row],
  other_records: Records,
  schema: Schema,
  account: Str,
) {
  require is_plan(outcomes, batch, schema, records, account)
  require is_plan(other_outcomes, other, schema, other_records, account)
  require has_rows_of(other, batch)
  require every row in batch {
    if has_fault(row, batch, schema, records, account) {
      has_fault(row, other, schema, other_records, account)
    }
  }

  claim every i in 0..batch.size {
    every j in 0..other.size {
      if identical(batch[i], other[j]) and outcomes[i].is_rejected() {
        other_outcomes[j].is_rejected()
      }
    }
  }

  prove every i in 0..batch.size {
    every j in 0..other.size {
      every steps: Int {
        if identical(batch[i], other[j])
            and outcomes[i] is :held(_, root)
            and leads_to(other[j], batch[root], batch, steps) {
          other_outcomes[j].is_rejected()
        }
      }
    }
  } by {
    if outcomes[i] is :held(_, root) {
      chain_is_rejected(
        j,
        batch[root],
        batch,
        steps,
        other_outcomes,
        other,
        schema,
        other_records,
        account,
      )
    }
  }
}

// A row that leads to a faulty one, through any of its batch's rows, is rejected.
proof fn chain_is_rejected(
  i: Int,
  root: Row,
  links: [Row],
  steps: Int,
  outcomes: [Outcome],
  batch: [Row],
  schema: Schema,
  records: Records,
  account: Str,
) {
  require is_plan(outcomes, batch, schema, records, account)
  require 0 <= i < batch.size, has_rows_of(batch, links)
  require has_fault(root, batch, schema, records, account), leads_to(batch[i], root, links, steps)
  claim outcomes[i].is_rejected()
  decreases steps

  prove every next in 0..batch.size {
    if steps > 0 and leads_to(batch[next], root, links, steps - 1) { outcomes[next].is_rejected() }
  } by {
    chain_is_rejected(next, root, links, steps - 1, outcomes, batch, schema, records, account)
  }
}
