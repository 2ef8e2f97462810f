fn accuracy_of(pairs: [(Value, Value)]) -> (Number, Number, Number) {
  var errors = Errors.new()
  for (forecast, figure) in pairs { errors.add(forecast, figure) }

  accuracy = errors.accuracy()
  (accuracy.mean_error, accuracy.mean_absolute_error, accuracy.root_mean_square_error)
}

expect accuracy_of([(5, 5)]) == (0, 0, 0)
expect accuracy_of([(13, 10), (-4, 0)]) == (-0.5, 3.5, 3.535534)

test "a half is rounded away from zero" {
  expect accuracy_of([(0, 0.000001), (0, 0)]) == (-0.000001, 0.000001, 0.000001)
  expect accuracy_of([(0.000001, 0), (0, 0), (0, 0), (0, 0)]) == (0, 0, 0.000001)
  expect accuracy_of([(0.000001, 0), (0, 0), (0, 0), (0, 0), (0, 0)]) == (0, 0, 0)
}

test "many of the largest errors are still exact" {
  pair: (Value, Value) = (-1_000_000_000_000, 999_999_999_999.999999)
  size: Number = 1_999_999_999_999.999999
  expect accuracy_of(List.filled(1_000, pair)) == (-size, size, size)
}
