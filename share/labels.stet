// Which people's names need an address beside them, so that no two rows of weights have one label.
import ./visible { name_key }

// The label of the team's row of weights.
pub const combined_label = "Combined"

// Returns the people's names that need an address beside them. Those could be taken for each other,
// for the team's row, or for a name that has its address already.
pub fn ambiguous_names(names: [Text]) -> List<Text> {
  claim every name in names {
    result.has(name)
      == (names.count(other => name_key(other) == name_key(name)) > 1
        or name_key(name) == name_key(combined_label)
        or (name.has('(') and name.has('@')))
  }

  matching_names(names + [combined_label]) + names.filter(name => name.has('(') and name.has('@'))
}

// Returns each name that could be taken for another in the list.
pub fn matching_names(names: [Text]) -> List<Text> {
  claim result == names.filter(name => names.count(other => name_key(other) == name_key(name)) > 1)

  var counts = Map<Text, Int>()
  for at, name in names {
    invariant every key: Text {
      (counts.get(key) else 0) == names[..at].count(other => name_key(other) == key)
    }

    counts.get_or_insert(name_key(name), 0) += 1
  }

  names.filter(name => counts.get(name_key(name)) is some(count) and count > 1)
}
