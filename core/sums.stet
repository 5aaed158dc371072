// Facts about sums that several proofs use.

// If items have different keys below `count`, a sum over them can be taken over all such keys.
pub proof fn sum_by_key<T: Exact>(
  items: [T],
  key: fn(T) -> Int,
  count: Int,
  item_term: fn(T) -> Int,
  key_term: fn(Int) -> Int,
) {
  require every i in 0..items.size {
    every j in 0..i { key(items[j]) != key(items[i]) }
  }

  require every item in items {
    0 <= key(item) < count and item_term(item) == key_term(key(item))
  }

  require every k in 0..count {
    key_term(k) == 0 or any item in items { key(item) == k }
  }

  claim items.sum(item_term) == range_list(0, count).sum(key_term)

  sum_where_listed(items, key, count, item_term, key_term)
}

spec fn has_key<T: Exact>(items: [T], key: fn(T) -> Int, k: Int) -> Bool {
  any item in items { key(item) == k }
}

proof fn sum_where_listed<T: Exact>(
  items: [T],
  key: fn(T) -> Int,
  count: Int,
  item_term: fn(T) -> Int,
  key_term: fn(Int) -> Int,
) {
  require every i in 0..items.size {
    every j in 0..i { key(items[j]) != key(items[i]) }
  }

  require every item in items {
    0 <= key(item) < count and item_term(item) == key_term(key(item))
  }

  claim items.sum(item_term)
    == range_list(0, count).sum(k => if has_key(items, key, k) { key_term(k) } else { 0 })

  if items.last() is some(last) {
    rest = items[..items.size - 1]
    sum_where_listed(rest, key, count, item_term, key_term)
    sum_differs_at(
      range_list(0, count),
      key(last),
      k => if has_key(items, key, k) { key_term(k) } else { 0 },
      k => if has_key(rest, key, k) { key_term(k) } else { 0 },
    )
  }
}

pub proof fn term_within_sum<T: Exact>(items: [T], at: Int, term: fn(T) -> Int) {
  require 0 <= at < items.size, every item in items { term(item) >= 0 }
  claim term(items[at]) <= items.sum(term)
}

pub proof fn terms_within_sum<T: Exact>(items: [T], i: Int, j: Int, term: fn(T) -> Int) {
  require 0 <= i < items.size, 0 <= j < items.size, every item in items { term(item) >= 0 }
  claim i == j or term(items[i]) + term(items[j]) <= items.sum(term)
}

// If only one term isn't 0, the sum is no more than a term can be.
pub proof fn lone_term<T: Exact>(items: [T], term: fn(T) -> Int, most: Int) {
  require most >= 0, every item in items { term(item) <= most }
  require every i in 0..items.size {
    every j in 0..i { term(items[j]) == 0 or term(items[i]) == 0 }
  }

  claim items.sum(term) <= most
}

pub proof fn sum_of_multiples<T: Exact>(items: [T], term: fn(T) -> Int, unit: Int) {
  require unit > 0, every item in items { term(item) % unit == 0 }
  claim items.sum(term) % unit == 0
}
