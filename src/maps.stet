// Changed copies of a map, for trying an edit before it's accepted.

pub fn with_entry<T: Copy + Owned>(map: Map<Text, T>, key: Str, take value: T) -> Map<Text, T> {
  var changed = copy map
  changed[key] = value
  changed
}

pub fn without_entry<T: Copy + Owned>(map: Map<Text, T>, key: Str) -> Map<Text, T> {
  var changed = copy map
  changed.retain((each, _) => each != key)
  changed
}
