// How a request may be spelled, and which of its mistakes is reported.
import server/scenarios
import ./client { ack, ask, load, with_server }

with scenarios

test "a value may be spelled in several ways, and is sent back in one" {
  spellings = [
    ("a", "+5", "5"),
    ("b", "-0", "0"),
    ("c", ".5", "0.5"),
    ("d", "1e3", "1000"),
    ("e", "1E-6", "0.000001"),
    ("f", "007", "7"),
    ("g", "1.5000000", "1.5"),
  ]
  loaded = spellings.map(((series, value, _)) => "{series} 2023 {value}")
  sent_back = spellings.map(((series, _, value)) => "{series} 2023 {value}")
  with_server(() => {
    expect load("2024-01-01 v", loaded.join("\n")) == "OK loaded"
    rows = sent_back.map(row => "{row} 2024-01-01\n")
    expect ask("START r 2024-01-01") == "{rows.join("")}OK step=0 date=2024-01-01 event=start"
    expect load("2024-01-01 v", sent_back.join("\n")) == "OK unchanged"
  })
}

test "a line may have 256 bytes before either kind of newline, and tabs between its words" {
  with_server(() => {
    expect ask("RUNS".pad_end(256) + each("", "\r")) == "OK runs=0"
    expect ask("STATUS\tnobody") == "ERR missing"
  })
}

test "a request is refused for its first mistake as sent, and only then for a missing run" {
  with_server(() => {
    expect ack("nobody x", "cpi 2024-2 1") == "ERR bad_step"
    expect ack("nobody 0", "cpi 2024-2 1\ncpi 2024-02 x") == "ERR bad_period"
    expect ack("nobody 0", "cpi 2024-02 x\ncpi 2024-2 1") == "ERR bad_value"
    expect ask("ACK nobody 0\nEND") == "ERR empty"
    expect ack("nobody 0", "cpi 2024-02 1") == "ERR missing"
  })
}
