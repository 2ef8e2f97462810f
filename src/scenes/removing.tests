// Removing a run, and using its name again.
import server/scenarios
import ./client {
  ack, ask, ask_at_once, ask_on, describe, remove, restart, step, with_data, with_server,
}
import ./fixtures {
  branched_data, family, february, load_sample_file, sample_file, start_after_january,
}

with scenarios

// Takes the run "a" through the sample's releases, and removes it.
fn remove_trial() {
  load_sample_file()
  _ = ask("START a 2024-03-01")
  _ = step("a 0", "arrivals 2024-02 1030")
  expect ack("a 1", "arrivals 2024-03 1160") == "OK forecasts=1"
  expect ask("FINISH a") == "OK step=2 date=2024-12-01 event=finish forecasts=0"
  remove("a")
}

test "a removed run is missing on any connection and after a restart, and the releases stay" {
  with_server(() => {
    remove_trial()
    expect ask("RUNS") == "OK runs=0"
    for request in [
      "STATUS a",
      "READ a 0",
      "NEXT a 0",
      "SCORE a",
      "COMPARE a a",
      "BRANCH b a 0",
      "REMOVE a",
      "FINISH a",
      "ACK a 0\ngdp 2030 1\nEND",
    ] {
      expect ask_on("second", request) == "ERR missing"
    }

    restart()
    expect ask("RUNS") == "OK runs=0"
    expect describe(["a"]).all(reply => reply == "ERR missing")
    expect ask(sample_file) == "OK unchanged\n".repeat(4).trim_end()
  })
}

test "a removed run's name is free for START or BRANCH, and a refused REMOVE changes nothing" {
  score = """
    arrivals first n=1 bias=-20 mae=20 rmse=20
    arrivals latest n=1 bias=-20 mae=20 rmse=20
    OK step=1 date=2024-02-10 event=release:january scored=1 waiting=0
    """
  with_server(() => {
    remove_trial()
    expect ask("START a 2024-02-01") == "OK step=0 date=2024-02-01 event=start"
    expect ask("READ a 1") == "ERR ahead"
    expect ask("NEXT a 0") == "ERR unacknowledged"
    expect ask("HISTORY a") == "step=0 date=2024-02-01 event=start forecasts=0\nOK steps=1"

    _ = step("a 0", "arrivals 2024-01 880")
    restart()
    expect ask("SCORE a") == score

    _ = ask("START b 2024-03-10")
    expect ack("b 0", "arrivals 2024-03 1160") == "OK forecasts=1"
    remove("b")
    _ = ask("BRANCH b a 0")
    expect ask("STATUS b") == "OK step=0 date=2024-02-01 event=start forecasts=0 parent=a:0"
    remove("b")

    for (request, code) in [
      ("REMOVE", "arguments"),
      ("REMOVE a b", "arguments"),
      ("REMOVE A b", "arguments"),
      ("REMOVE A", "bad_name"),
      ("REMOVE nobody", "missing"),
    ] {
      expect ask(request) == "ERR {code}"
    }

    expect ask("SCORE a") == score
  })
}

test "removing a run and using its name again changes none of its family, even in older data" {
  first = each(0..4)
  second = each(0..3)
  with_data(branched_data, () => {
    var left = copy family
    for at in [first, second, 0] {
      run = left.remove(at)
      before = describe(left)
      remove(run)
      expect describe(left) == before

      _ = ask("START {run} 2024-03-10")
      expect step("{run} 0").ends_with("OK step=1 date=2024-04-10 event=release:march")
      restart()
      expect describe(left) == before

      remove(run)
      expect describe(left) == before
    }
  })
}

test "a run under its relatives' old name is just like one under a fresh name" {
  beginning = each("START ? 2024-02-01", "BRANCH ? c 0", "BRANCH ? d 1", "BRANCH ? c 2")
  var transcripts = List<List<Text>>()
  for run in ["fresh", "a", "b"] {
    with_data(branched_data, () => {
      for old_run in ["a", "b"] { remove(old_run) }
      restart()
      var replies: List<Text> = [ask(beginning.replace("?", run))]
      for number in 0..3 {
        replies += [
          ack("{run} {number}", "arrivals 2024-0{number + 1} 1"),
          ask("NEXT {run} {number}"),
        ]
      }

      expect ask("STATUS {run}").starts_with("OK step=3 ")
      transcripts.push(replies + describe([run, "c", "d"]))
    })
  }

  expect transcripts.all(transcript => transcript == transcripts[0])
}

test "parent= keeps the name that the parent had, even if two runs then name each other" {
  with_server(() => {
    load_sample_file()
    _ = ask("START a 2024-03-01")
    _ = step("a 0", "arrivals 2024-02 1030")
    _ = ask("BRANCH b a 1")
    remove("a")
    _ = ask("BRANCH a b 1")
    expect ask("RUNS") == """
      run=a step=1 date=2024-03-10 event=release:february forecasts=0 parent=b:1
      run=b step=1 date=2024-03-10 event=release:february forecasts=0 parent=a:1
      OK runs=2
      """
    expect ask("FORECASTS a 0") == "arrivals 2024-02 1030\nOK forecasts=1"
    expect ask("COMPARE a b") == "OK scored=0 waiting=0"
  })
}

// ## Races

test "a new run gets its own figures, even if it's at once removed and replaced by a later one" {
  request = each("START b 2024-03-01", "BRANCH b a 0")
  with_server(() => {
    start_after_january()
    answers = ask_at_once([request, "REMOVE b", "START b 2025-01-01"])
    expect answers[0] == ask("KNOWN a") or answers[0] == "ERR exists"
  })
}

test "a step that's been taken is confirmed, even if its run is at once removed" {
  (request, reply) =
    each(("NEXT a 0", february), ("FINISH a", "OK step=1 date=2024-12-01 event=finish forecasts=0"))
  with_server(() => {
    start_after_january()
    expect ack("a 0", "gdp 2030 1") == "OK forecasts=1"
    answers = ask_at_once([request, "BRANCH witness a 1", "REMOVE a"])
    was_taken = answers[1].contains("OK step=1 ")
    expect answers[0] == reply or (answers[0] == "ERR missing" and not was_taken)
  })
}

test "requests that race with a removal get all of their usual reply, or find the run missing" {
  request = each("KNOWN a", "READ a 3", "COMPARE a b", "BRANCH e a 3")
  with_data(branched_data, () => {
    usual = ask(if request.starts_with("BRANCH") { "KNOWN a" } else { request })
    answers = ask_at_once([request, "REMOVE a", "REMOVE a"])
    expect answers[0] == usual or answers[0] == "ERR missing"
    expect answers[1..].sorted() == ["ERR missing", "OK removed"]
    if request.starts_with("BRANCH") { expect ask("KNOWN e") == answers[0] }
  })
}
