// Starting, stepping and finishing a run. Each release is held back until the last is acknowledged,
// and locks those forecasts.
import server/scenarios
import ./client { ack, ask, ask_at_once, load, step, with_server }
import ./fixtures { february, load_five_releases, start_after_january }

with scenarios

// ## Starting

test "a run starts with the latest figures that had been published by the end of its first day" {
  with_server(() => {
    load_five_releases()
    expect ask("START a 0000-01-01") == "OK step=0 date=0000-01-01 event=start"
    expect ask("START b 2024-03-09")
      == "arrivals 2024-01 900 2024-02-10\nOK step=0 date=2024-03-09 event=start"
    expect ask("START c 2024-03-10") == """
      arrivals 2024-01 950 2024-03-10
      arrivals 2024-02 1000 2024-03-10
      cpi 2024-02 -0.25 2024-03-10
      OK step=0 date=2024-03-10 event=start
      """
    expect ask("START d 9999-12-31") == """
      cpi 2024-02 -0.25 2024-03-10
      arrivals 2024-02 1040 2024-04-10
      arrivals 2024-01 940 2024-12-01
      arrivals 2024-03 1100 2024-12-01
      OK step=0 date=9999-12-31 event=start
      """
  })
}

// A sixteenth of the first release stands, a little more of the second, and none of the third.
test "a run starts with what stands of each release, whether that's all, little or none of it" {
  names = List.filled_by(32, number => "s{number.zero_pad(2)}")
  with_server(() => {
    for (day, first) in [(1, 0), (2, 2), (3, 4), (4, 4), (5, 4)] {
      rows = names[first..].map(name => "{name} 2023 {day}")
      expect load("2024-01-0{day} vintage", rows.join("\n")) == "OK loaded"
    }

    for (run, day) in [("a", 5), ("b", 4)] {
      rows = names[..2].map(name => "{name} 2023 1 2024-01-01\n")
        + names[2..4].map(name => "{name} 2023 2 2024-01-02\n")
        + names[4..].map(name => "{name} 2023 {day} 2024-01-0{day}\n")
      expect ask("START {run} 2024-01-0{day}")
        == "{rows.join("")}OK step=0 date=2024-01-0{day} event=start"
    }
  })
}

test "what a run knows isn't changed by a later load, or by starting it again" {
  with_server(() => {
    load_five_releases()
    known = ask("START a 2024-03-09")
    expect load("2024-02-20 fix", "arrivals 2024-01 910") == "OK loaded"
    expect ask("START a 2024-12-01") == "ERR exists"
    expect ask("KNOWN a") == known
    expect ask("KNOWN b") == "ERR missing"
  })
}

// ## Stepping

test "each release is held back until the last is acknowledged, even on the same day" {
  with_server(() => {
    start_after_january()
    expect ask("NEXT a 0") == "ERR unacknowledged"
    expect ask("ACK a 0\nEND") == "ERR empty"
    expect ack("a 1", "gdp 2030 1") == "ERR ahead"
    expect ack("a 0", "gdp 2030 1") == "OK forecasts=1"
    for request in ["READ a 1", "NEXT a 1", "FORECASTS a 1"] { expect ask(request) == "ERR ahead" }
    expect ask("STATUS a") == "OK step=0 date=2024-03-01 event=start forecasts=1"

    expect ask("NEXT a 0") == february
    expect ask("NEXT a 1") == "ERR unacknowledged"
    expect not ask("KNOWN a").contains("cpi")
    expect step("a 1")
      == "cpi 2024-02 -0.25 2024-03-10\nOK step=2 date=2024-03-10 event=release:prices"
  })
}

test "forecasts can be replaced until the next release is delivered, and not after" {
  with_server(() => {
    start_after_january()
    expect ack("a 0", "arrivals 2024-02 1\narrivals 2024-03 2") == "OK forecasts=2"
    expect step("a 0", "arrivals 2024-02 980") == february
    expect ack("a 0", "arrivals 2024-02 1000") == "ERR locked"
    expect ask("FORECASTS a 0") == "arrivals 2024-02 980\nOK forecasts=1"
    expect ask("FORECASTS a 1") == "OK forecasts=0"
  })
}

test "a forecast of a figure that the run has is refused, and others give nothing away" {
  with_server(() => {
    start_after_january()
    expect ack("a 0", "arrivals 2024-02 1\narrivals 2024-01 900") == "ERR published"
    expect ack("a 0", "cpi 2024-02 1\nunheard-of 2024 1\narrivals 2024 1") == "OK forecasts=3"
  })
}

test "a step can be asked for again, and is the same whatever has happened since" {
  with_server(() => {
    start_after_january()
    expect step("a 0") == february
    expect load("2024-03-05 fix", "arrivals 2024-01 910") == "OK loaded"
    expect ack("a 1", "gdp 2030 1") == "OK forecasts=1"
    expect ask("NEXT a 0") == february
    expect ask("READ a 1") == february
    expect ask("STATUS a") == "OK step=1 date=2024-03-10 event=release:feb forecasts=1"
    for word in ["-1", "1.0", "999999999999999999", "99999999999999999999"] {
      expect ask("READ a {word}") == "ERR bad_step"
    }
  })
}

test "figures that are loaded behind a run come with its next step, unless it has later ones" {
  with_server(() => {
    start_after_january()
    expect step("a 0") == february
    expect load("2024-03-05 late", "arrivals 2024-01 910\ngdp 2023 77") == "OK loaded"
    expect step("a 1") == """
      gdp 2023 77 2024-03-05
      cpi 2024-02 -0.25 2024-03-10
      OK step=2 date=2024-03-10 event=release:prices
      """
  })
}

test "a run at the end of the archive goes on once there's another release" {
  with_server(() => {
    expect ask("START a 2024-02-10") == "OK step=0 date=2024-02-10 event=start"
    expect step("a 0") == "ERR end"
    expect load("2024-02-10 jan", "arrivals 2024-01 900") == "OK loaded"
    expect ask("NEXT a 0")
      == "arrivals 2024-01 900 2024-02-10\nOK step=1 date=2024-02-10 event=release:jan"
  })
}

test "clients that ask for the next step at once all get the same one" {
  with_server(() => {
    start_after_january()
    expect ack("a 0", "gdp 2030 1") == "OK forecasts=1"
    answers = ask_at_once(["NEXT a 0", "NEXT a 0", "NEXT a 0"])
    expect answers.all(answer => answer == february)
    expect ask("STATUS a").starts_with("OK step=1 ")
  })
}

test "a forecast that races with the next release is either the one that's kept, or refused" {
  with_server(() => {
    start_after_january()
    expect ack("a 0", "gdp 2030 1") == "OK forecasts=1"
    answers = ask_at_once(["NEXT a 0", "ACK a 0\ngdp 2030 2\nEND"])
    (next, change) = (answers[0], answers[1])
    expect next == february
    expect change is "OK forecasts=1" | "ERR locked"
    kept = if change == "ERR locked" { 1 } else { 2 }
    expect ask("FORECASTS a 0") == "gdp 2030 {kept}\nOK forecasts=1"
    expect ask("NEXT a 1") == "ERR unacknowledged"
  })
}

// ## Finishing

test "finishing locks a run's forecasts for good, and moves it to the end of the archive" {
  with_server(() => {
    start_after_january()
    expect ask("FINISH a") == "ERR unacknowledged"
    expect ack("a 0", "gdp 2030 1") == "OK forecasts=1"
    for _ in 0..2 {
      expect ask("FINISH a") == "OK step=1 date=2024-12-01 event=finish forecasts=0"
    }

    expect ask("READ a 1").contains("arrivals 2024-01 940 2024-12-01")

    expect load("2025-01-10 dec", "arrivals 2024-12 1") == "OK loaded"
    expect ack("a 0", "gdp 2030 2") == "ERR locked"
    expect ack("a 1", "gdp 2030 2") == "ERR finished"
    expect ask("NEXT a 1") == "ERR finished"
    _ = ask("BRANCH b a 1")
    expect ack("b 1", "gdp 2030 2") == "ERR finished"

    expect ask("FINISH a") == "OK step=2 date=2025-01-10 event=finish forecasts=0"
    expect ask("FORECASTS a 0") == "gdp 2030 1\nOK forecasts=1"
  })
}

test "finishing a run that started after the last release doesn't move its date back" {
  with_server(() => {
    load_five_releases()
    _ = ask("START a 2029-01-01")
    expect ack("a 0", "gdp 2030 1") == "OK forecasts=1"
    expect ask("FINISH a") == "OK step=1 date=2029-01-01 event=finish forecasts=0"
  })
}
