// How far a set of forecasts was from the figures. The sums are exact, and only the results are
// rounded, to the nearest millionth.
import big
import ./figures { Number, Value }

// An error is the forecast less the figure. The sums count in millionths.
pub type Errors {
  pub readonly count: Size = 0,
  sum: i128 = 0,
  absolute_sum: i128 = 0,
  squared_sum: big.Nat = big.Nat.zero(),
  pub readonly all: ProofOnly<List<Int>> = proof_only([]),  // Each error, for claims to refer to.
}
  claim @count == @all.size
  claim @sum == @all.sum()
  claim @absolute_sum == @all.sum(error => max(error, -error))
  claim @squared_sum.value() == @all.sum(error => error * error)

pub data Accuracy {
  mean_error: Number,
  mean_absolute_error: Number,
  root_mean_square_error: Number,
}

pub fn Errors.new() -> Errors { Errors {} }

pub fn Errors.add(edit self, forecast: Value, figure: Value) {
  claim @all == old @all + [forecast.units - figure.units]

  error = forecast.units - figure.units
  size = big.Nat.from_u64(u64(error.abs()))
  @count += 1
  @sum += error
  @absolute_sum += error.abs()
  @squared_sum = @squared_sum.add(size.mul(size))
  @all = proof_only(@all + [error])
}

pub fn Errors.accuracy(self) -> Accuracy {
  require @count > 0
  claim is_rounded_mean(result.mean_error, @all.sum(), @all.size)
  claim is_rounded_mean(
    result.mean_absolute_error,
    @all.sum(error => max(error, -error)),
    @all.size,
  )

  Accuracy {
    mean_error: mean(@sum, @count),
    mean_absolute_error: mean(@absolute_sum, @count),
    root_mean_square_error: root_mean(@squared_sum, @count),
  }
}

// Whether a number is the sum over the count, to the nearest millionth, with a half going away
// from 0.
spec fn is_rounded_mean(number: Number, sum: Int, count: Int) -> Bool {
  excess = 2 * (number.units * count - sum)
  if sum >= 0 { -count < excess <= count } else { -count <= excess < count }
}

fn mean(sum: i128, count: Size) -> Number {
  claim is_rounded_mean(result, sum, count)

  Number.units(Int(sum.div_round(count, :half_up) else panic("count is positive")))
}

// The root of four times the mean is twice the answer, rounded down, so adding 1 and halving it
// rounds the answer to the nearest.
fn root_mean(sum: big.Nat, count: Size) -> Number {
  division = sum.shl(2).div_rem(big.Nat.from_u64(u64(count))) else panic("count is positive")
  doubled = division.quotient.sqrt().to_u64() else panic("it's at most twice the largest error")
  Number.units(Int((doubled + 1) / 2))
}
