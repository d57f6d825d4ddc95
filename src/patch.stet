// What has to be written to a table, so that rows which were loaded from it match their new values.
must only panic explicitly

pub data Patch<K: Key, V> { written: Map<K, V>, removed: List<K> }

// What the table holds for this key afterward, if it held `stored`.
pub spec fn Patch.applied<K: Key, V: Copy>(self, key: K, stored: V?) -> V? {
  if @removed.has(key) { return none }
  @written.get(key) else stored
}

pub fn between<K: Key + Copy, V: Key + Copy>(before: Map<K, V>, after: Map<K, V>) -> Patch<K, V> {
  // A row that differs is written or removed, and no other is touched.
  claim every key: K {
    result.written.get(key) == if after.get(key) == before.get(key) { none } else { after.get(key) }
  }

  claim every key: K {
    result.removed.has(key) == (before.has(key) and not after.has(key))
  }

  Patch {
    written: after.filter((key, value) => before.get(key) != value),
    removed: before.keys().filter(key => not after.has(key)),
  }
}
