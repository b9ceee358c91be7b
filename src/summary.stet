// Sums up a batch's root causes, in groups that one mend might cure.
import ./plan { Outcome }
import ./rows { Fault, Line }

// What a group's rows have in common.
pub data Cause { table: Text?, fault: Text, column: Text? }

pub fn Cause.of(fault: Fault, line: Line) -> Cause {
  table = if fault is :malformed | :too_long | :unknown_table { none } else { line.table_name() }
  Cause { table, fault: fault.name(), column: fault.column() }
}

// `first` is the index of its first root, and `holds` is how many rows are traced to its roots.
pub data Group { cause: Cause, first: Size, roots: Int = 0, holds: Int = 0 }

// Returns the groups with the most rows first. `causes` has one for each faulty row.
pub fn groups(outcomes: [Outcome], causes: [Cause?]) -> List<Group> {
  require causes.size == outcomes.size

  // Every rejected row is counted once.
  claim result.sum(group => group.roots) == outcomes.count(outcome => outcome is :faulty(_))
  claim result.sum(group => group.roots + group.holds)
    == outcomes.count(outcome => outcome.is_rejected())

  var found = List<Group>(), places = Map<Cause, Size>(), root_places = Map<Size, Size>()
  for i, outcome in outcomes {
    invariant found.sum(group => group.roots) == outcomes[..i].count(done => done is :faulty(_))
    invariant found.sum(group => group.holds) == 0

    if outcome is not :faulty(_) { continue }
    cause = causes[i] else panic("a faulty row has a cause")
    place = places.get_or_insert(cause, found.size)
    if place == found.size { found.push(Group { cause, first: i }) }
    found[place].roots += 1
    root_places[i] = place
  }

  for i, outcome in outcomes {
    invariant found.sum(group => group.roots) == outcomes.count(each => each is :faulty(_))
    invariant found.sum(group => group.holds) == outcomes[..i].count(done => done is :held(_, _))

    if outcome is :held(_, root) {
      found[root_places.get(root) else panic("a root cause is a faulty row")].holds += 1
    }
  }

  found.sorted_by(group => (-(group.roots + group.holds), group.first))
}
