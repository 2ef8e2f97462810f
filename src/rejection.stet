import ./figures { Figure }

// Why a request was rejected. The client gets "ERR", the case's name and the explanation.
pub table Rejection | explanation: Str {
  unknown           | "there's no such command"
  arguments         | "the line has the wrong number of words"
  bad_name          | "a name has 1 to 64 of a-z, 0-9, '-', '_' and '.'"
  bad_date          | "a date is written as 2024-03-31"
  bad_period        | "a period is written as 2024, 2024-Q1, 2024-03, 2024-W13 or 2024-03-31"
  bad_value         | "a value is a number within a trillion of 0, with up to six decimal places"
  bad_step          | "a step is a whole number from 0"
  empty             | "there has to be at least one row before END"
  long              | "a line is too long, or there are too many rows"
  incomplete        | "every line needs its newline, and rows need their END"
  duplicate         | "two rows have the same series and period"
  conflict          | "a release with that date and name has other figures"
  early             | "a period begins after the release's date"
  exists            | "there's already a run with that name"
  missing           | "there's no run with that name"
  ahead             | "the run hasn't reached that step"
  locked            | "the next step has been delivered, so those forecasts can't change"
  published         | "the run already has a figure for a period that you forecast"
  unacknowledged    | "the run's current step has to be acknowledged first"
  end               | "the archive has no later release"
  finished          | "the run has finished forecasting"
  deep              | "a branch can have steps from at most 1,000 other runs"
  full              | "the server has no room for that"
  memory            | "too little is left; removing runs frees room, and a write may have been saved"
}

// A release was rejected as `early` because of this figure, which the reply names.
pub data Early { figure: Figure }
