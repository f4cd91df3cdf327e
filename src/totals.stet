// How claims add up some of a table's rows.

pub spec fn total<K: Key, V>(rows: SpecMap<K, V>, amount: fn(V) -> Int) -> Int {
  rows.entry_list().sum(entry => amount(entry.value))
}

pub spec fn are_same<K: Key, V>(a: SpecMap<K, V>, b: SpecMap<K, V>) -> Bool {
  every key: K { identical(a.get(key), b.get(key)) }
}

// A total doesn't depend on the order in which its rows were found.
pub proof fn order_is_ignored<K: Key, V>(a: SpecMap<K, V>, b: SpecMap<K, V>, amount: fn(V) -> Int) {
  require are_same(a, b)
  decreases a.size()
  claim total(a, amount) == total(b, amount)

  if a.entry_list().first() is some(entry) {
    order_is_ignored(a.without(entry.key), b.without(entry.key), amount)
  } else if b.entry_list().first() is some(other) {
    prove b.has(other.key)
  }
}
