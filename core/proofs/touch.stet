// Shows that rounding can't put a drag of a whole number of keys out of tune.

part of touch

proof fn bends_in_tune(moved: F64, slack: Slack, cents_per_key: Cents, max_cents: BendRange) {
  spec cents = without_wobble(moved, slack) * F64(cents_per_key)
  spec rounded = Cents(cents.round().to_int_clamped(-max_cents, max_cents))
  claim is_in_tune(
    if cents.is_nan() { none } else { rounded },
    moved,
    slack,
    cents_per_key,
    max_cents,
  )

  if moved.abs() <= slack { return }
  prove every keys in 1..=1_000_000 {
    if moved.abs() == F64(keys) {
      whole = if moved > 0.0 { keys * cents_per_key } else { -keys * cents_per_key }
      not cents.is_nan() and rounded == whole.clamp(-max_cents, max_cents)
    }
  } by {
    if moved.abs() == F64(keys) {
      whole = if moved > 0.0 { keys * cents_per_key } else { -keys * cents_per_key }
      whole_keys_count_in_full(moved, keys, slack)
      product_is_near(without_wobble(moved, slack), keys, cents_per_key)
      rounds_to(cents, whole, max_cents)
    }
  }
}

proof fn whole_keys_count_in_full(moved: F64, keys: Int, slack: Slack) {
  require 1 <= keys <= 1_000_000, moved.abs() == F64(keys), moved.abs() > slack
  claim without_wobble(moved, slack) == moved

  next_whole_key_is_no_further(keys, slack)
}

proof fn next_whole_key_is_no_further(keys: Int, slack: Slack) {
  require 0 <= keys <= 1_000_000, slack < F64(keys)
  claim slack.floor() + 1.0 <= F64(keys)

  within = slack.to_int_clamped(0, 1_000_000)
  prove F64(within) == slack.floor()
  prove within < keys
  prove F64(within) + 1.0 == F64(within + 1)
}

proof fn product_is_near(moved: F64, keys: Int, cents_per_key: Cents) {
  require 1 <= keys <= 1_000_000, moved.abs() == F64(keys)
  claim if moved > 0.0 {
    (moved * F64(cents_per_key) - F64(keys * cents_per_key)).abs() <= 0.01
  } else {
    (moved * F64(cents_per_key) - F64(-keys * cents_per_key)).abs() <= 0.01
  }
}

proof fn rounds_to(cents: F64, whole: Int, max_cents: BendRange) {
  require whole.abs() <= 100_000_000_000, (cents - F64(whole)).abs() <= 0.01
  claim cents.round().to_int_clamped(-max_cents, max_cents) == whole.clamp(-max_cents, max_cents)
}
