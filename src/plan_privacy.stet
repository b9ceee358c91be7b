// The steps of privacy.stet's proof that look inside `decide` and `apply`. None of this runs.
part of plan

// The fault that's reported, of those that a row has.
spec fn first_fault(
  row: Row,
  batch: [Row],
  groups: Groups,
  schema: Schema,
  records: Records,
  account: Str,
) -> Fault? {
  match row {
    :invalid(_, fault) => fault
    :valid(id, cells) => {
      group = try groups.get(id)
      first = try group.first
      if batch.get(first) != row { return :conflict(first) }
      if group.dissenter is some(dissenter) { return :conflict(dissenter) }

      table = try schema.tables.get(id.table)
      if table.required.first_where(name => not cells.has(name)) is some(column)
          and records.stored(account, id) is none {
        return :missing_value(column)
      }

      first_missing_reference(cells, groups, records, account)
    }
  }
}

spec fn first_missing_reference(
  cells: Cells,
  groups: Groups,
  records: Records,
  account: Str,
) -> Fault? {
  missing = try cells.entry_list().first_where(cell => {
    cell.value is :ref(target)
      and not groups.has(target)
      and records.stored(account, target) is none
  })

  :missing_reference(missing.key)
}

// Every outcome, with its cause, depends on this account's records alone.
pub fn decide_ignores_others(
  batch: [Row],
  schema: Schema,
  records: Records,
  other: Records,
  account: Str,
) -> (List<Outcome>, List<Outcome>) {
  proved require records.has_same_account(other, account)
  claim identical(result.0, decide(batch, schema, records, account))
  claim identical(result.1, decide(batch, schema, other, account))
  claim identical(result.0, result.1)

  // These calls show that the ones in `decide`'s last claim return.
  groups = group_by_id(batch)
  faults = batch.map(row => find_fault(row, batch, groups, schema, records, account))
  _ = holds.trace_rejections(nodes_for(batch, faults))

  prove identical(
    faults,
    batch.map(row => first_fault(row, batch, groups, schema, records, account)),
  )
  prove identical(faults, batch.map(row => first_fault(row, batch, groups, schema, other, account)))
  prove every i in 0..batch.size {
    identical(effect_of(batch, i, records, account), effect_of(batch, i, other, account))
  }

  (decide(batch, schema, records, account), decide(batch, schema, other, account))
}

// The records that `apply` would leave.
pub fn applied(batch: [Row], outcomes: [Outcome], records: Records, account: Str) -> Records {
  proved require is_writable(outcomes, batch, records, account)

  var loaded = copy records
  apply(batch, outcomes, edit loaded, account)
  loaded
}

// What a commit writes, and so its size, depends on this account's records alone.
pub fn apply_ignores_others(
  batch: [Row],
  outcomes: [Outcome],
  records: Records,
  other: Records,
  account: Str,
) -> (Records, Records) {
  proved require records.has_same_account(other, account)
  proved require is_writable(outcomes, batch, records, account),
    is_writable(outcomes, batch, other, account)
  claim identical(result.0, applied(batch, outcomes, records, account))
  claim identical(result.1, applied(batch, outcomes, other, account))
  claim result.0.has_same_account(result.1, account)

  loaded = applied(batch, outcomes, records, account)
  other_loaded = applied(batch, outcomes, other, account)
  prove every n in 0..batch.size + 1 {
    apply.given(batch, outcomes, records, account)
      .after(n).records
      .has_same_account(apply.given(batch, outcomes, other, account).after(n).records, account)
  }

  (loaded, other_loaded)
}
