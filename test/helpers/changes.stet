// Functions for tests, scripts and benchmarks to pass to the map.

// For `update`

pub fn plus(value: Int?, amount: Int) -> Int? { (value else 0) + amount }

// For `update_many`

pub fn set_all(edit values: [Int?], value: Int?) { values.fill(value) }

pub fn add_one_to_all(edit values: [Int?]) {
  for edit value in values { value = plus(value, 1) }
}

// Moves an amount from the first key to the second, even if that overdraws it.
pub fn transfer(edit balances: [Int?], amount: Int) {
  balances[0] = plus(balances[0], -amount)
  balances[1] = plus(balances[1], amount)
}

// For `sweep`

pub fn keep(_key: Int, value: Int) -> Int? { value }

pub fn drop(_key: Int, _value: Int) -> Int? { none }

pub fn add_one(_key: Int, value: Int) -> Int? { value + 1 }

pub fn keep_below(key: Int, value: Int, end: Int) -> Int? {
  if key < end { value } else { none }
}
