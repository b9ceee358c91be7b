fn id_of(key: Int) -> RecordId { RecordId("t", [:int(key)]) }

fn good(key: Int, needs: [Int]) -> Node {
  Node { id: id_of(key), needs: needs.map(id_of), is_faulty: false }
}

fn bad(key: Int, needs: [Int] = []) -> Node { Node { ..good(key, needs), is_faulty: true } }

fn roots(nodes: [Node]) -> List<Size?> { trace_rejections(nodes).map(found => found?.root) }

test "a fault holds back the rows that depend on it, and not those that it depends on" {
  traces = trace_rejections([good(3, [2]), good(2, [1]), bad(1, [0]), good(0, [])])
  expect traces[0] == Trace { root: 2, via: 1, steps: 2 }
  expect traces[1] == Trace { root: 2, via: 2, steps: 1 }
  expect traces[2] == Trace { root: 2, via: 2, steps: 0 }
  expect traces[3] is none
}

test "a cycle stands or falls together" {
  expect roots([good(0, [1]), good(1, [0, 1])]) == [none, none]
  expect roots([good(0, [1]), good(1, [0, 2]), bad(2)]) == [2, 2, 2]
}

test "the nearest fault is blamed, and a tie doesn't go by position" {
  expect roots([bad(1), good(2, [1]), bad(3), good(4, [2, 3])])[3] == 2
  expect roots([bad(1), bad(2), good(3, [2, 1])])[2] == 0
  expect roots([bad(2), bad(1), good(3, [2, 1])])[2] == 1
}

test "a tie goes by table, and only then by key" {
  (early, late) = (RecordId("a", [:int(each(1, 2))]), RecordId("b", [:int(1)]))
  faults = [early, late].map(id => Node { id, needs: [], is_faulty: true })
  held = Node { id: id_of(3), needs: [late, early], is_faulty: false }
  expect roots([faults[0], faults[1], held])[2] == 0
  expect roots([faults[1], faults[0], held])[2] == 1
}

test "a long chain is traced to its end" {
  chain = List.filled_by(50_000, i => if i == 49_999 { bad(i) } else { good(i, [i + 1]) })
  expect trace_rejections(chain)[0] == Trace { root: 49_999, via: 1, steps: 49_999 }
}
