// Works out which rows the faulty ones hold back, and traces each of them to its root cause.
import ./values { RecordId }

// All that matters here about a row: the record that it describes, and those that it needs.
pub data Node { id: RecordId?, needs: List<RecordId>, is_faulty: Bool }

// A rejected row depends on the row `via`, which leads to the faulty row `root` in `steps` steps.
// Rows are given by their indexes, and a faulty row is its own root.
pub data Trace { root: Size, via: Size, steps: Int }

pub spec fn depends_on(node: Node, other: Node) -> Bool {
  other.id is some(id) and node.needs.has(id)
}

// Following `via` from this row goes along real dependencies, and ends at its root.
pub spec fn is_explained(nodes: [Node], traces: [Trace?], row: Int) -> Bool {
  require 0 <= row < nodes.size and traces.size == nodes.size

  trace = traces[row] else return not nodes[row].is_faulty
  if nodes[row].is_faulty { return trace.root == row and trace.steps == 0 }
  trace.root < nodes.size
    and nodes[trace.root].is_faulty
    and trace.via < nodes.size
    and depends_on(nodes[row], nodes[trace.via])
    and traces[trace.via] is some(next)
    and next.root == trace.root
    and 0 <= next.steps < trace.steps
}

// Returns a trace for each row that's rejected, and none for the others. Rows may depend on one
// another in a cycle, which is accepted unless a fault leads into it.
pub fn trace_rejections(nodes: [Node]) -> List<Trace?> {
  claim result.size == nodes.size

  // Every faulty row is rejected, and no other row is unless it leads to one.
  claim every row in 0..nodes.size { is_explained(nodes, result, row) }

  // No accepted row depends on a rejected one.
  claim every row in 0..nodes.size {
    every other in 0..nodes.size {
      if result[row] is none and depends_on(nodes[row], nodes[other]) { result[other] is none }
    }
  }

  var waiting = rows_by_need(nodes)
  var traces = List<Trace?>(), frontier = List<Size>()
  for row, node in nodes {
    invariant every done in 0..row {
      if nodes[done].is_faulty {
        traces[done] is some(own) and own.root == done and own.steps == 0 and frontier.has(done)
      } else {
        traces[done] is none
      }
    }

    traces.push(if node.is_faulty { Trace { root: row, via: row, steps: 0 } } else { none })
    if node.is_faulty { frontier.push(row) }
  }

  while not frontier.is_empty() {
    // The traces so far are right, and only the frontier's dependents have still to be held.
    invariant is_consistent(nodes, traces, waiting)
    invariant every row in 0..nodes.size {
      if is_awaited(nodes[row], traces[row], waiting) { frontier.has(row) }
    }

    // The nearest fault is blamed. Ties go by identity, so the order of the rows doesn't decide.
    level = frontier.sorted_by(row => nodes[row].id else RecordId { table: "", key: "" })
    frontier.clear()
    for at, via in level {
      invariant every row in 0..nodes.size {
        if is_awaited(nodes[row], traces[row], waiting) {
          level[at..].has(row) or frontier.has(row)
        }
      }

      frontier.append(hold_dependents(nodes, via, edit traces, edit waiting))
    }
  }

  traces
}

// The rows that need each record, until a row for that record is found to be rejected.
type Waiting = Map<RecordId, List<Size>>

fn rows_by_need(nodes: [Node]) -> Waiting {
  claim lists_only_needs(nodes, result)
  claim every row in 0..nodes.size { is_listed(result, row, nodes[row].needs) }

  var waiting: Waiting = Map()
  for row, node in nodes {
    invariant lists_only_needs(nodes, waiting)
    invariant every done in 0..row { is_listed(waiting, done, nodes[done].needs) }

    for at, id in node.needs {
      invariant lists_only_needs(nodes, waiting)
      invariant every done in 0..row { is_listed(waiting, done, nodes[done].needs) }
      invariant is_listed(waiting, row, node.needs[..at])

      waiting.get_or_insert(id, []).push(row)
    }
  }

  waiting
}

// Rejects the rows that depend on the rejected row `via`, and returns those that weren't already.
fn hold_dependents(
  nodes: [Node],
  via: Size,
  edit traces: List<Trace?>,
  edit waiting: Waiting,
) -> List<Size> {
  proved require is_consistent(nodes, traces, waiting)
  claim is_consistent(nodes, traces, waiting)
  claim every row in 0..nodes.size {
    if is_awaited(nodes[row], traces[row], waiting) {
      result.has(row) or (row != via and is_awaited(nodes[row], (old traces)[row], old waiting))
    }
  }

  cause = traces[via] else panic("only rejected rows are passed in")
  id = nodes[via].id else return []

  // Removing the list keeps the work linear when many rows have the same id.
  spec listed = waiting
  dependents = waiting.swap_remove(id) else return []
  var held = List<Size>()
  for at, row in dependents {
    invariant is_consistent(nodes, traces, listed) and traces[via] == cause
    invariant every done in dependents[..at] { traces[done] is not none }

    if traces[row] is not none { continue }
    traces[row] = Trace { root: cause.root, via, steps: cause.steps + 1 }
    held.push(row)
  }

  held
}

// ## Terms for the proof

spec fn lists_only_needs(nodes: [Node], waiting: Waiting) -> Bool {
  every id, rows in waiting {
    every row in rows { row < nodes.size and nodes[row].needs.has(id) }
  }
}

spec fn is_listed(waiting: Waiting, row: Int, needs: [RecordId]) -> Bool {
  every id in needs {
    waiting.get(id) is some(rows) and any listed in rows { listed == row }
  }
}

spec fn is_consistent(nodes: [Node], traces: [Trace?], waiting: Waiting) -> Bool {
  traces.size == nodes.size
    and lists_only_needs(nodes, waiting)
    and (every row in 0..nodes.size { is_explained(nodes, traces, row) })
    and every row in 0..nodes.size {
      if traces[row] is none { is_listed(waiting, row, nodes[row].needs) }
    }
}

// The row is rejected, and its dependents haven't been held back yet.
spec fn is_awaited(node: Node, trace: Trace?, waiting: Waiting) -> Bool {
  trace is not none and node.id is some(id) and waiting.has(id)
}
