import ./figures { Figure }

// Why a request was rejected. The client gets "ERR", the case's name and the explanation.
//
// One that `closes` ends the connection, so that nothing sent behind the request is run. After
// `unknown`, the client may be speaking another protocol. After the others, the request is
// unfinished, and later ones may rely on it. endings.stet has the other ways for a connection to
// end.
pub table Rejection | closes: Bool | explanation: Str {
  unknown           | true         | "there's no such command"
  arguments         | false        | "the line has the wrong number of words"
  bad_name          | false        | "a name has 1 to 64 of a-z, 0-9, '-', '_' and '.'"
  bad_date          | false        | "a date is written as 2024-03-31"
  bad_period        | false        | "a period is written as 2024, 2024-Q1, 2024-03, 2024-W13 or 2024-03-31"
  bad_value         | false        | "a value is a number within a trillion of 0, with up to six decimal places"
  bad_step          | false        | "a step is a whole number from 0"
  empty             | false        | "there has to be at least one row before END"
  long              | true         | "a line is too long, or there are too many rows"
  incomplete        | true         | "every line needs its newline, and rows need their END"
  duplicate         | false        | "two rows have the same series and period"
  conflict          | false        | "a release with that date and name has other figures"
  early             | false        | "a period begins after the release's date"
  exists            | false        | "there's already a run with that name"
  missing           | false        | "there's no run with that name"
  ahead             | false        | "the run hasn't reached that step"
  locked            | false        | "the next step has been delivered, so those forecasts can't change"
  published         | false        | "the run already has a figure for a period that you forecast"
  unacknowledged    | false        | "the run's current step has to be acknowledged first"
  end               | false        | "the archive has no later release"
  finished          | false        | "the run has finished forecasting"
  deep              | false        | "a branch can have steps from at most 1,000 other runs"
  full              | false        | "the server has no room for that"
  memory            | true         | "too little is left; removing runs frees room, and a write may have been saved"
  unsaved           | true         | "the server can't save that now, and nothing has changed; removing runs frees room"
  unsure            | true         | "that may or may not have been saved"
}

// A release was rejected as `early` because of this figure, which the reply names.
pub data Early { figure: Figure }
