part of numbers

// Going from that many places to one fewer drops the last digit.
spec fn drops_a_digit(exact: Unrounded, places: Int) -> Bool {
  exact.in_places(places - 1) == exact.in_places(places) / 10
    and exact.needs_more_than(places - 1)
      == (exact.needs_more_than(places) or exact.in_places(places) % 10 != 0)
}

proof fn one_place_less(exact: Unrounded, places: Int) {
  claim drops_a_digit(exact, places)

  if places <= exact.scale {
    // Cutting n digits and then one more is the same as cutting them all at once.
    divided_twice(exact.digits, pow10(exact.scale - places), 10)
  }
}

proof fn divided_twice(n: Int, a: Int, b: Int) {
  require a > 0, b > 0
  claim n / (a * b) == n / a / b
  claim (n % (a * b) != 0) == (n % a != 0 or n / a % b != 0)
}

// What's left when that many digits are dropped from the end is the number, in fewer places.
proof fn leading_digits(exact: Unrounded, digits: Int, dropped: Int) {
  require dropped >= 0,
    digits * pow10(dropped) <= exact.digits.abs() < (digits + 1) * pow10(dropped)
  claim exact.in_places(exact.scale - dropped) == if exact.digits < 0 { -digits } else { digits }
  claim exact.needs_more_than(exact.scale - dropped)
    == (exact.digits.abs() != digits * pow10(dropped))
}

// Going by way of `first` places changes nothing, unless that cuts a digit that `then` would keep.
pub proof fn by_way_of(exact: Unrounded, first: Int, then: Int) {
  require then <= first or not exact.needs_more_than(first)
  decreases (first - then).abs()

  spec cut = Unrounded { digits: exact.in_places(first), scale: first }
  claim exact.in_places(then) == cut.in_places(then)
  claim exact.needs_more_than(then) == (exact.needs_more_than(first) or cut.needs_more_than(then))

  if then < first {
    by_way_of(exact, first, then + 1)
    one_place_less(exact, then + 1)
    one_place_less(cut, then + 1)
  } else if then > first {
    by_way_of(exact, first, then - 1)
    one_place_less(exact, then)
  }
}

pub proof fn as_fraction(exact: Unrounded, places: Int) {
  require exact.digits >= 0, exact.scale >= 0, places >= 0
  claim exact.in_places(places) == exact.digits * pow10(places) / pow10(exact.scale)

  if places >= exact.scale {
    pow10_of_sum(places - exact.scale, exact.scale)
  } else {
    pow10_of_sum(exact.scale - places, places)
    divided_twice(exact.digits * pow10(places), pow10(places), pow10(exact.scale - places))
  }
}
