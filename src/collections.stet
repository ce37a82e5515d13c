// Helpers for any sets, lists and maps.

pub fn count_shared<T: Key>(a: Set<T>, b: Set<T>) -> Int { a.count(item => b.has(item)) }

pub fn positions_where<T>(items: [T], is_wanted: pure fn(T) -> Bool) -> Set<Size> {
  claim every at: Size { result.has(at) == (at < items.size and is_wanted(items[at])) }

  Set.of(List<Size>.filled_by(items.size, at => at).filter(at => is_wanted(items[at])))
}

pub fn put_all<K: Key + Copy, V: Copy>(edit map: Map<K, V>, more: Map<K, V>) {
  from more

  claim every key: K {
    identical(map.get(key), more.get(key) else (old map).get(key))
  }

  for key, value in more { map[key] = value }
}
