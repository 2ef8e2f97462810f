fn accuracy_of(pairs: [(Value, Value)]) -> (Number, Number, Number) {
  var errors = Errors.new()
  for (forecast, figure) in pairs { errors.add(forecast, figure) }

  accuracy = errors.accuracy()
  (accuracy.mean_error, accuracy.mean_absolute_error, accuracy.root_mean_square_error)
}

expect accuracy_of([(5, 5)]) == (0, 0, 0)
expect accuracy_of([(13, 10), (-4, 0)]) == (-0.5, 3.5, 3.535534)

test "a half is rounded away from zero" {
  expect accuracy_of([(0, 0.000001), (0, 0)]) == (-0.000001, 0.000001, 0.000001)
  expect accuracy_of([(0.000001, 0), (0, 0), (0, 0), (0, 0)]) == (0, 0, 0.000001)
  expect accuracy_of([(0.000001, 0), (0, 0), (0, 0), (0, 0), (0, 0)]) == (0, 0, 0)
}

test "many of the largest errors are still exact" {
  pair: (Value, Value) = (-1_000_000_000_000, 999_999_999_999.999999)
  size: Number = 1_999_999_999_999.999999
  expect accuracy_of(List.filled(1_000, pair)) == (-size, size, size)
}

// The library's square root isn't proved. If r is the rounded root, then the mean square is from
// (r - 1/2)² up to (r + 1/2)², which takes no root to check.
test "the root mean square error is the nearest millionth" (
  first: (Value, Value),
  rest: List<(Value, Value)>,
) {
  pairs = [first] + rest
  var sum = big.Nat.zero()
  for (forecast, figure) in pairs { sum = sum.add(square(2 * (forecast.units - figure.units))) }

  count = big.Nat.from_u64(u64(pairs.size))
  root = accuracy_of(pairs).2.units
  expect square(max(2 * root - 1, 0)).mul(count).compare(sum) <= 0
  expect square(2 * root + 1).mul(count).compare(sum) > 0
}

fn square(number: Int) -> big.Nat {
  size = big.Nat.from_u64(u64(number.abs()))
  size.mul(size)
}
