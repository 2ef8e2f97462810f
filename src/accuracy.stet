// How far a set of forecasts was from the figures. The sums are exact, and only the results are
// rounded, to the nearest millionth.
import big
import ./figures { Number, Value }

// An error is the forecast less the figure. The sums count in millionths.
pub type Errors {
  pub readonly count: Size = 0,
  sum: i128 = 0,
  absolute_sum: i128 = 0,
  squared_sum: big.Nat = big.Nat.zero(),
}

pub data Accuracy {
  mean_error: Number,
  mean_absolute_error: Number,
  root_mean_square_error: Number,
}

pub fn Errors.new() -> Errors { Errors {} }

pub fn Errors.add(edit self, forecast: Value, figure: Value) {
  error = forecast.units - figure.units
  size = big.Nat.from_u64(u64(error.abs()))
  @count += 1
  @sum += error
  @absolute_sum += error.abs()
  @squared_sum = @squared_sum.add(size.mul(size))
}

pub fn Errors.accuracy(self) -> Accuracy {
  require @count > 0

  Accuracy {
    mean_error: mean(@sum, @count),
    mean_absolute_error: mean(@absolute_sum, @count),
    root_mean_square_error: root_mean(@squared_sum, @count),
  }
}

fn mean(sum: i128, count: Size) -> Number {
  Number.units(Int(sum.div_round(count, :half_up) else panic("count is positive")))
}

// The root of four times the mean is twice the answer, rounded down, so adding 1 and halving it
// rounds the answer to the nearest.
fn root_mean(sum: big.Nat, count: Size) -> Number {
  division = sum.shl(2).div_rem(big.Nat.from_u64(u64(count))) else panic("count is positive")
  doubled = division.quotient.sqrt().to_u64() else panic("it's at most twice the largest error")
  Number.units(Int((doubled + 1) / 2))
}
