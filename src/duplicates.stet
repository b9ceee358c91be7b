// Groups a batch's rows by the record that they describe, and finds those that disagree.
import ./load_rules { conflicts, describes }
import ./rows { Row }
import ./values { RecordId }

// The rows that describe one record: the first valid one, and the first that disagrees with that.
pub data Group { first: Size? = none, dissenter: Size? = none }

pub type Groups = Map<RecordId, Group>

// `groups` has a Group for each record that the first `count` rows describe, and for no other.
pub spec fn are_groups_of(groups: Groups, batch: [Row], count: Int) -> Bool {
  require 0 <= count <= batch.size

  (every i in 0..count {
    if batch[i].id() is some(id) { groups.has(id) }
  })
    and every id, group in groups {
      (any i in 0..count { batch[i].id() == id }) and is_group_of(group, id, batch, count)
    }
}

spec fn is_group_of(group: Group, id: RecordId, batch: [Row], count: Int) -> Bool {
  require 0 <= count <= batch.size

  first = group.first
    else return group.dissenter is none and every i in 0..count { not describes(batch[i], id) }

  first < count
    and describes(batch[first], id)
    and (every i in 0..first { not describes(batch[i], id) })
    and match group.dissenter {
      some(other) => other < count and conflicts(batch[first], batch[other])
      none => every i in 0..count { not conflicts(batch[first], batch[i]) }
    }
}

pub fn group_by_id(batch: [Row]) -> Groups {
  claim are_groups_of(result, batch, batch.size)

  var groups: Groups = Map()
  for i, row in batch {
    invariant are_groups_of(groups, batch, i)

    :valid(id, _) | :invalid(some(id), _) = row else continue
    edit group = groups.get_or_insert(id, Group {})
    if row is :invalid(_, _) { continue }
    match group.first {
      none => group.first = i
      some(first) => if group.dissenter is none and batch[first] != row { group.dissenter = i }
    }
  }

  groups
}
