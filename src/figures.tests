test "each quarter, month and week has one spelling, and there are no others" {
  symbols = ["", "+", "-", "/", ":", " ", "_", "0", "1", "2", "3", "4", "5", "6", "7", "8", "9"]
  (mark, width, count) = each(("Q", 1, 4), ("", 2, 12), ("W", 2, 53))
  var accepted = Set<Text>()
  for first in symbols {
    for second in symbols {
      for third in symbols {
        number = "{first}{second}{third}"
        if is_period("2024-{mark}{number}") { accepted.add(number) }
      }
    }
  }

  expect accepted.keys().sorted() == List.filled_by(count, index => (index + 1).zero_pad(width))
}

expect is_period(each("0000", "9999", "0000-01-01", "9999-12-31"))
expect not is_period(each("20x4", "2_24", "20:4", "20240", "2é4"))
