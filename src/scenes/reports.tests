// SCORE, HORIZONS, ERRORS and COMPARE.
import server/scenarios
import ./client { ack, ask, ask_at_once, load, restart, step, swapped, with_server }
import ./fixtures {
  branch_sample_run, february, finish_sample_branch, finish_sample_run, load_sample_file,
  start_after_january,
}

with scenarios

// ## Scoring

test "a run is scored on the figures that it has received, and on final ones once it's finished" {
  with_server(() => {
    start_after_january()
    expect ack("a 0", "arrivals 2024-02 1030\ncpi 2024-02 0.5") == "OK forecasts=2"
    expect ask("SCORE a") == "OK step=0 date=2024-03-01 event=start scored=0 waiting=2"

    expect ask("NEXT a 0") == february
    expect ack("a 1", "arrivals 2024-03 1160\ngdp 2030 1") == "OK forecasts=2"
    expect ask("SCORE a") == """
      arrivals first n=1 bias=30 mae=30 rmse=30
      arrivals latest n=1 bias=30 mae=30 rmse=30
      OK step=1 date=2024-03-10 event=release:feb scored=1 waiting=3
      """

    _ = ask("FINISH a")
    expect ask("SCORE a") == """
      arrivals first n=2 bias=-5 mae=35 rmse=35.355339
      arrivals final n=2 bias=25 mae=35 rmse=43.011626
      cpi first n=1 bias=0.75 mae=0.75 rmse=0.75
      cpi final n=1 bias=0.75 mae=0.75 rmse=0.75
      OK step=2 date=2024-12-01 event=finish scored=3 waiting=1
      """

    // A branch is scored on the forecasts that it inherits, but not on its parent's later figures.
    _ = ask("BRANCH b a 1")
    expect ask("SCORE b") == """
      arrivals first n=1 bias=30 mae=30 rmse=30
      arrivals latest n=1 bias=30 mae=30 rmse=30
      OK step=1 date=2024-03-10 event=release:feb scored=1 waiting=1
      """
  })
}

test "a forecast outlasts a refused ACK, and is scored on a late figure that was corrected that day" {
  with_server(() => {
    start_after_january()
    expect load("2024-02-20 late", "gdp 2023 770") == "OK loaded"
    expect load("2024-02-20 fix", "gdp 2023 77") == "OK loaded"
    expect ack("a 0", "gdp 2023 80") == "OK forecasts=1"
    expect ack("a 0", "gdp 2023 1\narrivals 2024-01 1") == "ERR published"
    _ = ask("NEXT a 0")
    expect ask("SCORE a") == """
      gdp first n=1 bias=-690 mae=690 rmse=690
      gdp latest n=1 bias=3 mae=3 rmse=3
      OK step=1 date=2024-03-10 event=release:feb scored=1 waiting=0
      """
  })
}

// ## Horizons

test "each horizon is scored apart, on the last forecast of each period at that horizon" {
  with_server(() => {
    finish_sample_run()
    expect ask("SCORE a").ends_with("scored=4 waiting=1")
    expect ask("HORIZONS a") == """
      arrivals month h=-1 first n=1 bias=-20 mae=20 rmse=20
      arrivals month h=-1 final n=1 bias=-60 mae=60 rmse=60
      arrivals month h=0 first n=2 bias=-35 mae=35 rmse=35.355339
      arrivals month h=0 final n=2 bias=-5 mae=65 rmse=65.192024
      OK scored=3 waiting=1 superseded=1
      """
  })
}

test "a series' errors are listed, and one that wasn't forecast has none, published or not" {
  with_server(() => {
    finish_sample_run()
    expect ask("ERRORS a {each("cpi", "nothing")}") == "OK scored=0 waiting=0 superseded=0"
    expect ask("ERRORS a arrivals") == """
      arrivals 2024-01 h=-1 step=0 date=2024-02-01 forecast=880 first=-20 final=-60
      arrivals 2024-02 h=0 step=1 date=2024-02-10 forecast=970 first=-30 final=-70
      arrivals 2024-03 h=0 step=2 date=2024-03-10 forecast=1160 first=-40 final=60
      OK scored=3 waiting=1 superseded=1
      """
  })
}

test "a pending forecast supersedes a locked one only until it's replaced" {
  with_server(() => {
    load_sample_file()
    _ = ask("START a 2024-02-01")
    _ = step("a 0", "arrivals 2024-02 900")
    expect ack("a 1", "arrivals 2024-02 970") == "OK forecasts=1"
    expect ask("ERRORS a arrivals") == "OK scored=0 waiting=1 superseded=1"
    expect ack("a 1", "cpi 2024-02 101") == "OK forecasts=1"
    expect ask("ERRORS a arrivals") == "OK scored=0 waiting=1 superseded=0"
  })
}

test "horizons are sorted by unit and then by number, and W53 may share one with W01" {
  periods = [
    "2025", "2025-Q1", "2024-11", "2025-02", "2025-10", "2024-W53", "2025-W01", "2025-W02",
    "2025-03-01",
  ]
  listed = [
    "2025 h=1", "2025-Q1 h=1", "2024-11 h=-1", "2025-02 h=2", "2025-10 h=10", "2024-W53 h=0",
    "2025-W01 h=0", "2025-W02 h=1", "2025-03-01 h=60",
  ]
  groups = [
    ("year h=1", 1),
    ("quarter h=1", 1),
    ("month h=-1", 1),
    ("month h=2", 1),
    ("month h=10", 1),
    ("week h=0", 2),
    ("week h=1", 1),
    ("day h=60", 1),
  ]
  with_server(() => {
    expect load("2026-01-01 all", periods.map(it => "x {it} 1").join("\n")) == "OK loaded"
    _ = ask("START u 2024-12-31")
    expect ack("u 0", periods.map(it => "x {it} 3").join("\n")) == "OK forecasts=9"
    _ = ask("FINISH u")

    ending = "OK scored=9 waiting=0 superseded=0"
    rows = groups.flat_map(((group, count)) => {
      ["first", "final"].map(which => "x {group} {which} n={count} bias=2 mae=2 rmse=2\n")
    })

    expect ask("HORIZONS u") == rows.join("") + ending

    errors = "step=0 date=2024-12-31 forecast=3 first=2 final=2"
    expect ask("ERRORS u x") == listed.map(it => "x {it} {errors}\n").join("") + ending
  })
}

// ## Comparing

test "a branch is compared with its parent on the figures that both have, even after a restart" {
  with_server(() => {
    branch_sample_run()
    expect ask("COMPARE a b") == "OK scored=0 waiting=1"
    _ = ask("NEXT b 1")
    expect ask("COMPARE a b") == """
      arrivals month h=0 first n=1 bias=-30,20 mae=30,20 rmse=30,20 closer=0,1
      arrivals month h=0 latest n=1 bias=-30,20 mae=30,20 rmse=30,20 closer=0,1
      OK scored=1 waiting=0
      """

    finish_sample_branch()
    finished = """
      arrivals month h=0 first n=2 bias=-35,30 mae=35,30 rmse=35.355339,31.622777 closer=0,1
      arrivals month h=0 final n=2 bias=-5,60 mae=65,80 rmse=65.192024,100 closer=1,1
      OK scored=2 waiting=0
      """
    expect ask("COMPARE a b") == finished
    restart()
    expect ask("COMPARE a b") == finished
  })
}

test "a pair needs the same date and separate ACKs, but may tie or have been superseded" {
  with_server(() => {
    branch_sample_run()
    finish_sample_branch()
    for (run, date) in [("c", "2024-02-01"), ("d", "2024-02-02")] {
      _ = ask("START {run} {date}")
      expect ack("{run} 0", "arrivals 2024-02 900") == "OK forecasts=1"
      _ = ask("FINISH {run}")
    }

    _ = ask("BRANCH e b 1")
    for run in ["d", "e", "a"] { expect ask("COMPARE a {run}") == "OK scored=0 waiting=0" }
    expect ask("COMPARE a c") == """
      arrivals month h=0 first n=1 bias=-100,-100 mae=100,100 rmse=100,100 closer=0,0
      arrivals month h=0 final n=1 bias=-140,-140 mae=140,140 rmse=140,140 closer=0,0
      OK scored=1 waiting=0
      """
  })
}

test "a comparison leaves out a release that only one run has, even the run that's behind" {
  with_server(() => {
    load_sample_file()
    for (run, value) in [("p", 990), ("q", 950)] {
      _ = ask("START {run} 2024-02-10")
      expect ack("{run} 0", "arrivals 2024-02 {value}") == "OK forecasts=1"
    }

    _ = ask("FINISH p")
    expect load("2024-03-01 flash", "arrivals 2024-02 800") == "OK loaded"
    _ = ask("NEXT q 0")
    expect ask("COMPARE p q") == "OK scored=0 waiting=1"

    _ = step("q 1", "cpi 2024-03 102")
    expect ask("ERRORS q arrivals") == """
      arrivals 2024-02 h=0 step=0 date=2024-02-10 forecast=950 first=150 latest=-50
      OK scored=1 waiting=0 superseded=0
      """
    expect ask("COMPARE p q") == """
      arrivals month h=0 first n=1 bias=-10,-50 mae=10,50 rmse=10,50 closer=1,0
      arrivals month h=0 latest n=1 bias=-10,-50 mae=10,50 rmse=10,50 closer=1,0
      OK scored=1 waiting=0
      """
  })
}

test "two finished runs are compared on a later revision only once both have taken it in" {
  with_server(() => {
    load_sample_file()
    for (run, value) in [("p", 1030), ("q", 990)] {
      _ = ask("START {run} 2024-03-01")
      expect ack("{run} 0", "arrivals 2024-02 {value}") == "OK forecasts=1"
      _ = ask("FINISH {run}")
    }

    expect load("2025-01-15 rebase", "arrivals 2024-02 980") == "OK loaded"
    _ = ask("FINISH p")
    expect ask("COMPARE p q") == """
      arrivals month h=-1 first n=1 bias=30,-10 mae=30,10 rmse=30,10 closer=0,1
      arrivals month h=-1 final n=1 bias=-10,-50 mae=10,50 rmse=10,50 closer=1,0
      OK scored=1 waiting=0
      """

    _ = ask("FINISH q")
    expect ask("COMPARE p q") == """
      arrivals month h=-1 first n=1 bias=30,-10 mae=30,10 rmse=30,10 closer=0,1
      arrivals month h=-1 final n=1 bias=50,10 mae=50,10 rmse=50,10 closer=0,1
      OK scored=1 waiting=0
      """
  })
}

test "a comparison that races with writes sees each of them whole or not at all" {
  with_server(() => {
    branch_sample_run()
    before = ask("COMPARE a b")
    answers = ask_at_once([
      "COMPARE a b",
      "FINISH b",
      "COMPARE b a",
      "LOAD 2024-03-01 flash\narrivals 2024-02 1\nEND",
    ])
    after = """
      arrivals month h=0 first n=1 bias=-30,20 mae=30,20 rmse=30,20 closer=0,1
      arrivals month h=0 final n=1 bias=-70,-20 mae=70,20 rmse=70,20 closer=0,1
      OK scored=1 waiting=0
      """
    for answer in [answers[0], swapped(answers[2])] { expect answer == before or answer == after }
    expect ask("COMPARE a b") == after
  })
}

// ## Refusals

test "a report is refused for its words, then its names, then a missing run" {
  with_server(() => {
    finish_sample_run()
    for (request, code) in [
      ("HORIZONS", "arguments"),
      ("HORIZONS A b", "arguments"),
      ("HORIZONS A", "bad_name"),
      ("HORIZONS nobody", "missing"),
      ("ERRORS a", "arguments"),
      ("ERRORS nobody CPI", "bad_name"),
      ("ERRORS nobody cpi", "missing"),
      ("COMPARE a b c", "arguments"),
      ("COMPARE nobody B", "bad_name"),
      ("COMPARE a nobody", "missing"),
      ("COMPARE nobody a", "missing"),
    ] {
      expect ask(request) == "ERR {code}"
    }
  })
}
