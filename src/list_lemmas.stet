// Facts about lists that the proofs need, and std doesn't have.

// Filtering by `first` and then by `second` is the same as filtering by `both`.
pub proof fn filter_twice<T: Exact>(
  xs: [T],
  first: fn(T) -> Bool,
  second: fn(T) -> Bool,
  both: fn(T) -> Bool,
) {
  require every x in xs { both(x) == (first(x) and second(x)) }

  claim identical(xs.filter(first).filter(second), xs.filter(both))

  if xs.size > 0 {
    (rest, last) = (xs[..xs.size - 1], xs[xs.size - 1..])
    filter_twice(rest, first, second, both)
  }
}
