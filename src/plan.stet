// Decides what committing a batch would do with each of its rows.
part plan_privacy

import json { Json }
import ./duplicates { Groups, are_groups_of, group_by_id }
import ./holds { Node, Trace }
import ./load_rules {
  conflicts, dangles, depends_on, describes, effect_of, first_fault, first_missing_reference,
  has_fault, is_first, is_loaded, is_merged, is_plan, is_real, is_written, lacks, leads_to,
  refers_to,
}
import ./records { Records }
import ./rows { Fault, Row }
import ./schema { Schema }
import ./values { Cells, RecordId }

pub type Outcome =
  | inserted
  | updated
  | unchanged
  | faulty(Fault)
  | held(via: Size, root: Size)  // It depends on the row `via`, which leads to the faulty `root`.

pub fn Outcome.is_rejected(self) -> Bool {
  claim result == (self is not :inserted | :updated | :unchanged)

  self is :faulty(_) | :held(_, _)
}

pub data Counts is Json {
  sent: Size,
  inserted: Size,
  updated: Size,
  unchanged: Size,
  rejected: Size,
}

pub fn count(outcomes: [Outcome]) -> Counts {
  claim result.sent == outcomes.size
  claim result.inserted + result.updated + result.unchanged + result.rejected == result.sent
  claim result.inserted == outcomes.count(outcome => outcome == :inserted)
  claim result.updated == outcomes.count(outcome => outcome == :updated)
  claim result.rejected == outcomes.count(outcome => outcome.is_rejected())

  Counts {
    sent: outcomes.size,
    inserted: outcomes.count(outcome => outcome is :inserted),
    updated: outcomes.count(outcome => outcome is :updated),
    unchanged: outcomes.count(outcome => outcome is :unchanged),
    rejected: outcomes.count(outcome => outcome.is_rejected()),
  }
}

// Returns each row's outcome, given the account's records.
pub fn decide(batch: [Row], schema: Schema, records: Records, account: Str) -> List<Outcome> {
  // Every fault is found and is real, and a held row leads to its root. Any other row depends on no
  // rejected one, and is inserted, updated or unchanged according to what's stored.
  claim is_plan(result, batch, schema, records, account)
  claim is_writable(result, batch, records, account)

  // A held row names a faulty root, and a row that it depends on, on the way there.
  claim every i in 0..batch.size {
    if result[i] is :held(via, root) {
      root < batch.size
        and result[root] is :faulty(_)
        and via < batch.size
        and via != i
        and depends_on(batch[i], batch[via])
        and (via == root or (result[via] is :held(_, next_root) and next_root == root))
    }
  }

  // Which fault, and which root, depend on nothing but what `first_fault` reads.
  claim if group_by_id(batch) returns found_groups {
    spec first_faults =
      batch.map(row => first_fault(row, batch, found_groups, schema, records, account))
    every i in 0..batch.size {
      identical(
        result[i],
        rejection(first_faults[i], holds.trace_rejections(nodes_for(batch, first_faults))[i])
          else effect_of(batch, i, records, account),
      )
    }
  }

  groups = group_by_id(batch)
  faults = batch.map(row => find_fault(row, batch, groups, schema, records, account))
  prove identical(
    faults,
    batch.map(row => first_fault(row, batch, groups, schema, records, account)),
  )
  nodes = nodes_for(batch, faults)
  traces = holds.trace_rejections(nodes)
  prove every i in 0..batch.size {
    if traces[i] is some(found) { leads_to(batch[i], batch[found.root], batch, found.steps) }
  } by {
    trace_is_a_chain(batch, nodes, traces, i)
  }

  List.filled_by(batch.size, i => {
    rejection(faults[i], traces[i]) else effect(batch, i, groups, records, account)
  })
}

// Writes the rows that `decide` found to be new or different.
pub fn apply(batch: [Row], outcomes: [Outcome], edit records: Records, account: Str) {
  require outcomes.size == batch.size
  proved require is_writable(outcomes, batch, records, account)

  claim is_loaded(outcomes, batch, old records, records, account)
  claim every other: Text {
    other == account or records.has_same_account(old records, other)
  }

  // If no row is new or different, nothing at all is written.
  claim if every outcome in outcomes { outcome is not :inserted | :updated } {
    identical(records, old records)
  }

  // Only accepted rows are written, as they are, and to this account.
  claim before Records.write(_, owner, written_id, written_cells) {
    owner == account and any i in 0..batch.size {
      batch[i] == :valid(written_id, written_cells) and not outcomes[i].is_rejected()
    }
  }

  for i, row in batch {
    invariant every done in 0..i {
      if outcomes[done] is :inserted | :updated {
        is_merged(batch[done], old records, records, account)
      }
    }

    invariant every owner: Text {
      every id: RecordId {
        (owner == account and is_written(id, outcomes[..i], batch[..i]))
          or identical(records.stored(owner, id), (old records).stored(owner, id))
      }
    }

    if outcomes[i] is not :inserted | :updated { continue }
    :valid(id, cells) = row else panic("an invalid row is rejected")
    records.write(account, id, cells)
  }
}

// The records that `apply` would leave, for the proofs that compare two loads.
pub fn applied(batch: [Row], outcomes: [Outcome], records: Records, account: Str) -> Records {
  proved require is_writable(outcomes, batch, records, account)

  var loaded = copy records
  apply(batch, outcomes, edit loaded, account)
  loaded
}

// The part of a plan that `apply` relies on.
pub spec fn is_writable(outcomes: [Outcome], batch: [Row], records: Records, account: Str) -> Bool {
  outcomes.size == batch.size and every i in 0..batch.size {
    if not outcomes[i].is_rejected() {
      batch[i] is :valid(id, _)
        and outcomes[i] == effect_of(batch, i, records, account)
        and (any first in 0..batch.size { describes(batch[first], id) and is_first(batch, first) })
        and every j in 0..batch.size {
          if describes(batch[j], id) {
            not outcomes[j].is_rejected() and not conflicts(batch[i], batch[j])
          }
        }
    }
  }
}

fn find_fault(
  row: Row,
  batch: [Row],
  groups: Groups,
  schema: Schema,
  records: Records,
  account: Str,
) -> Fault? {
  proved require are_groups_of(groups, batch, batch.size)
  claim if result is some(fault) { is_real(fault, row, batch, schema, records, account) }
  claim (result is not none) == has_fault(row, batch, schema, records, account)
  claim identical(result, first_fault(row, batch, groups, schema, records, account))

  match row {
    :invalid(_, fault) => fault
    :valid(id, cells) => {
      group = groups.get(id) else panic("every id has a group")
      first = group.first else panic("this row is valid")
      if batch[first] != row { return :conflict(first) }
      if group.dissenter is some(dissenter) { return :conflict(dissenter) }

      // An update may leave out a required column, since the record has a value for it.
      table = schema.tables.get(id.table) else panic("a valid row's table exists")
      if table.required.first_where(name => not cells.has(name)) is some(column)
          and not records.has(account, id) {
        return :missing_value(column)
      }

      find_missing_reference(cells, groups, records, account)
    }
  }
}

fn find_missing_reference(cells: Cells, groups: Groups, records: Records, account: Str) -> Fault? {
  claim identical(result, first_missing_reference(cells, groups, records, account))

  for column, value in cells {
    if value is :ref(target) and not groups.has(target) and not records.has(account, target) {
      return :missing_reference(column)
    }
  }

  none
}

fn nodes_for(batch: [Row], faults: [Fault?]) -> List<Node> {
  List.filled_by(batch.size, i => node_for(batch[i], faults[i] is not none))
}

fn rejection(fault: Fault?, trace: Trace?) -> Outcome? {
  if fault is some(own) { return :faulty(own) }
  trace.map(found => Outcome.held(found.via, found.root))
}

fn node_for(row: Row, is_faulty: Bool) -> Node {
  claim result.id == row.id() and result.is_faulty == is_faulty
  claim every id: RecordId {
    result.needs.has(id) == (refers_to(row, id) or row.id() == id)
  }

  var needs = if row is :valid(_, cells) { values.references(cells) } else { [] }
  if row.id() is some(id) { needs.push(id) }
  Node { id: row.id(), needs, is_faulty }
}

proof fn trace_is_a_chain(batch: [Row], nodes: [Node], traces: [Trace?], i: Int) {
  require nodes.size == batch.size, traces.size == batch.size, 0 <= i < batch.size
  require every row in 0..batch.size { holds.is_explained(nodes, traces, row) }
  require every row in 0..batch.size {
    every other in 0..batch.size {
      if holds.depends_on(nodes[row], nodes[other]) { depends_on(batch[row], batch[other]) }
    }
  }

  claim every steps: Int {
    if traces[i] is some(found) and steps >= found.steps {
      leads_to(batch[i], batch[found.root], batch, steps)
    }
  }

  decreases traces[i]?.steps else 0

  if traces[i] is some(found) and not nodes[i].is_faulty {
    trace_is_a_chain(batch, nodes, traces, found.via)
  }
}

// What an accepted row does. The first row for a record writes it, so a repeat changes nothing.
fn effect(batch: [Row], i: Size, groups: Groups, records: Records, account: Str) -> Outcome {
  proved require are_groups_of(groups, batch, batch.size)
  claim not result.is_rejected()
  claim result == effect_of(batch, i, records, account)

  :valid(id, cells) = batch[i] else panic("an invalid row is rejected")
  if groups.get(id)?.first != i { return :unchanged }
  match records.would_change(account, id, cells) {
    none => :inserted
    some(true) => :updated
    some(false) => :unchanged
  }
}
