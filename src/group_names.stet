// Numbers the values in the column that --by names.
import unicode
import ./deals { GroupId, no_group }

const no_value = "(none)"

pub type GroupNames {
  pub readonly names: List<Text> = [no_value],  // Each as it was first spelled.
  ids: Map<Text, GroupId> = Map.of_pairs([(no_value, no_group)]),
}

pub fn GroupNames.new() -> GroupNames { GroupNames {} }

// A blank cell has no value.
pub fn GroupNames.find_or_learn(edit self, cell: Str) -> GroupId? {
  key = unicode.name_key(cell)
  if key.is_empty() { return none }
  id = @ids.get_or_insert(key, @names.size)
  if id == @names.size { @names.push(unicode.trim(cell)) }
  id
}

test "values match whatever their case and padding, and keep their first spelling" {
  var groups = GroupNames()
  cells: List<Text> = [" Zoë ", "web", "ZOE\u{308}", " ", "(None)", "WEB\u{a0}", "Zoe"]
  expect cells.map(cell => groups.find_or_learn(cell)) == [1, 2, 1, none, no_group, 2, 3]
  expect groups.names == ["(none)", "Zoë", "web", "Zoe"]
}
