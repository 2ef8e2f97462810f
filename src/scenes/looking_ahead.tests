// Nothing that a run is told depends on a release that it hasn't taken in.
import server/scenarios { write_bytes }
import ./client { ask, ask_at_once, load, with_server }
import ./fixtures { february, load_five_releases }

with scenarios

// Returns the whole replies, explanations included, to all that a run can ask on the way.
fn replay_to_february() -> List<Text> {
  moves = [
    "START a 2024-03-01",
    "NEXT a 0",
    "ACK a 0\narrivals 2024-02 1\narrivals 2024-03 1\ngdp 2030 1\nEND",
    "NEXT a 0",
    "NEXT a 1",
    "FINISH a",
    "ACK a 1\narrivals 2024-02 1\nEND",
    "ACK a 1\narrivals 2024-03 3\ncpi 2024 1\nEND",
    "BRANCH b a 1",
    "ACK b 1\narrivals 2024-03 4\nEND",
  ]
  questions = [
    "KNOWN a", "READ a 1", "READ a 2", "FORECASTS a 1", "SCORE a", "STATUS a", "HISTORY a", "RUNS",
    "HORIZONS a", "ERRORS a arrivals", "ERRORS a gdp", "COMPARE a b",
  ]
  var replies = List<Text>()
  for move in moves {
    for request in [move][..] + questions[..] {
      replies.push(write_bytes("client", "{request}\n", 10s).bytes().utf8_lossy())
    }
  }

  replies
}

test "no reply or refusal depends on what's published after the run's date" {
  futures: List<List<(Str, Str)>> = [
    [],
    [("2024-03-11 next", "arrivals 2024-01 1\narrivals 2024-02 2\narrivals 2024-03 3")],
    [
      ("9999-12-31 last", "arrivals 2024-02 -7"),
      ("2024-04-10 new", "cpi 2024 1"),
      ("2030-04-10 new", "gdp 2030 5"),
    ],
  ]
  var transcripts = List<List<Text>>()
  for future in futures {
    with_server(() => {
      for (title, rows) in future { expect load(title, rows) == "OK loaded" }
      expect load("2024-02-10 jan", "arrivals 2024-01 900") == "OK loaded"
      expect load("2024-03-10 feb", "arrivals 2024-01 950\narrivals 2024-02 1000") == "OK loaded"
      transcripts.push(replay_to_february())
    })
  }

  expect transcripts[0].has("{february}\n")
  expect transcripts.all(transcript => transcript == transcripts[0])
}

test "releases that are loaded behind a run while it's being read don't get into the reply" {
  with_server(() => {
    load_five_releases()
    known = ask("START a 2025-01-01")
    answers = ask_at_once([
      "LOAD 2024-12-31 late\narrivals 2024-01 1\narrivals 2024-03 1\nEND",
      "KNOWN a",
      "BRANCH b a 0",
      "LOAD 2024-01-01 early\ngdp 2023 1\nEND",
    ])
    expect answers == ["OK loaded", known, known, "OK loaded"]
  })
}
