// How claims pick out and add up some of a table's rows.

pub spec fn total<K: Key, V>(rows: SpecMap<K, V>, amount: fn(V) -> Int) -> Int {
  rows.entry_list().sum(entry => amount(entry.value))
}

pub spec fn are_same<K: Key, V>(a: SpecMap<K, V>, b: SpecMap<K, V>) -> Bool {
  every key: K { identical(a.get(key), b.get(key)) }
}

// A total doesn't depend on the order in which its rows were found.
pub proof fn order_is_ignored<K: Key, V>(a: SpecMap<K, V>, b: SpecMap<K, V>, amount: fn(V) -> Int) {
  require are_same(a, b)
  claim total(a, amount) == total(b, amount)

  same_rows_same_sum(a, b, entry => amount(entry.value))
}

// The same, for an amount that depends on the key too.
pub proof fn same_rows_same_sum<K: Key, V>(
  a: SpecMap<K, V>,
  b: SpecMap<K, V>,
  amount: fn(MapEntry<K, V>) -> Int,
) {
  require are_same(a, b)
  decreases a.size()
  claim a.entry_list().sum(amount) == b.entry_list().sum(amount)

  if a.entry_list().first() is some(entry) {
    same_rows_same_sum(a.without(entry.key), b.without(entry.key), amount)
  }
}

pub spec fn keys_rise<K: Key + Ordered, V: Exact>(rows: [(K, V)]) -> Bool {
  every i in 0..rows.size {
    every j in 0..i { rows[j].0 < rows[i].0 }
  }
}

// A walk that has each wanted row and no other, in order, is the table's rows with the rest left
// out.
pub proof fn is_the_filter<K: Key + Ordered, V: Exact>(
  found: [(K, V)],
  all: [(K, V)],
  is_wanted: fn((K, V)) -> Bool,
) {
  require keys_rise(found), keys_rise(all)
  require every row in found { all.has(row) and is_wanted(row) }
  require every row in all {
    if is_wanted(row) { found.has(row) }
  }

  decreases all.size
  claim identical(found, all.filter(is_wanted))

  if all.last() is some(last) {
    if is_wanted(last) {
      is_the_filter(found[..found.size - 1], all[..all.size - 1], is_wanted)
    } else {
      is_the_filter(found, all[..all.size - 1], is_wanted)
    }
  }
}
