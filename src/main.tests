// These tests run the real main on a simulated network, disk and clock.
import random
import runtime
import tasks
import time
import server/rules
import server/scenarios { power_loss, send_sigterm, set_disk_fault, start, wait, write_bytes }
import ./archive { Archive }
import ./figures { Figure }
import ./model { Action, Model, Row }
import ./scenes/client {
  ack, ask, ask_at_once, ask_on, describe, load, remove, restart, step, swapped, with_data,
  with_server,
}
import ./scenes/fixtures {
  branched_data, early_data, family, february, grow_family, load_sample_file, release_file,
  sample_file, start_after_january,
}

with scenarios

// ## Loading

test "an early release that's already stored is kept, delivered and scored" {
  with_data(early_data, () => {
    figure = "arrivals 2024-02 1000 2023-03-10"
    expect ask("READ a 0") == "{figure}\nOK step=0 date=2023-06-01 event=start"
    expect load("2023-03-10 february", "arrivals 2024-02 1000") == "OK unchanged"
    expect load("2023-03-10 february", "arrivals 2024-02 1001") == "ERR conflict"
    expect load("2024-04-10 march", "arrivals 2024-03 1200") == "OK loaded"

    _ = ask("START b 2023-01-01")
    place = "OK step=1 date=2023-03-10 event=release:february"
    expect step("b 0", "arrivals 2024-02 1030") == "{figure}\n{place}"
    expect ask("SCORE b") == """
      arrivals first n=1 bias=30 mae=30 rmse=30
      arrivals latest n=1 bias=30 mae=30 rmse=30
      {place} scored=1 waiting=0
      """
  })
}

// ## Branching

test "a branch shares its parent's history up to a step, and knows nothing of what came after" {
  with_server(() => {
    start_after_january()
    expect step("a 0", "arrivals 2024-02 980") == february
    known = ask("KNOWN a")
    _ = step("a 1", "arrivals 2024-03 1111")
    _ = step("a 2")
    expect load("2024-02-20 late", "gdp 2023 77") == "OK loaded"

    expect ask("BRANCH b a 1") == known
    for number in 0..=1 { expect ask("READ b {number}") == ask("READ a {number}") }
    expect ask("READ b 2") == "ERR ahead"
    expect ask("FORECASTS b 0") == "arrivals 2024-02 980\nOK forecasts=1"
    expect ack("b 0", "arrivals 2024-02 1000") == "ERR locked"
    expect ask("NEXT b 1") == "ERR unacknowledged"
    expect ask("HISTORY b") == """
      step=0 date=2024-03-01 event=start forecasts=1
      step=1 date=2024-03-10 event=release:feb forecasts=0
      OK steps=2
      """

    _ = step("b 1", "arrivals 2024-03 2222")
    expect ask("FORECASTS a 1") == "arrivals 2024-03 1111\nOK forecasts=1"
    expect ask("FORECASTS b 1") == "arrivals 2024-03 2222\nOK forecasts=1"
    expect ask("RUNS") == """
      run=a step=3 date=2024-04-10 event=release:mar forecasts=0
      run=b step=2 date=2024-03-10 event=release:prices forecasts=0 parent=a:1
      OK runs=2
      """
  })
}

test "a branch needs a new name, and a step that its parent has reached" {
  with_server(() => {
    start_after_january()
    expect ask("BRANCH a a 0") == "ERR exists"
    expect ask("BRANCH b b 0") == "ERR missing"
    expect ask("BRANCH b a 1") == "ERR ahead"
  })
}

test "when two clients take the same name at once, one gets it" {
  with_server(() => {
    start_after_january()
    answers = ask_at_once(["BRANCH b a 0", "START b 2024-03-01"])
    expect answers.sorted() == ["ERR exists", ask("KNOWN a")]
  })
}

// ## A family of runs

test "runs and branches in older data are the same as new ones" {
  var replies = List<Text>()
  with_server(() => {
    grow_family()
    replies = describe(family)
  })

  with_data(branched_data, () => { expect describe(family) == replies })
}

// Saves a run that has had a release which isn't stored.
fn save_unsound_run() {
  date = time.Date { year: 2024, month: 1, day: 1 }
  var other = Archive.new()
  _ = other.load(date, "lost", [Figure { series: "cpi", period: "2023", value: 1 }])
  with saved_state.Store = database.open_in("data") {
    database.change(rules.no_caller(), (state, tx) => {
      tx.skip_proof()
      state.runs.start("a", date, other)
    })

    database.close()
  }
}

test "the server refuses to start on runs that aren't sound" {
  scenarios.run(
    () => {
      save_unsound_run()
      main()
    },
    autostart: false,
    settings: ["--port", "8090"],
    () => {
      since = scenarios.checkpoint()
      start([])
      expect since.exit_codes() == [4] and since.was_logged("the data is damaged")
      expect not since.output().contains("listening")
    },
  )
}

// ## Removing

// Takes the run "a" through the sample's releases, and removes it.
fn remove_trial() {
  load_sample_file()
  _ = ask("START a 2024-03-01")
  _ = step("a 0", "arrivals 2024-02 1030")
  expect ack("a 1", "arrivals 2024-03 1160") == "OK forecasts=1"
  expect ask("FINISH a") == "OK step=2 date=2024-12-01 event=finish forecasts=0"
  remove("a")
}

test "a removed run is missing on any connection and after a restart, and the releases stay" {
  with_server(() => {
    remove_trial()
    expect ask("RUNS") == "OK runs=0"
    for request in [
      "STATUS a",
      "READ a 0",
      "NEXT a 0",
      "SCORE a",
      "COMPARE a a",
      "BRANCH b a 0",
      "REMOVE a",
      "FINISH a",
      "ACK a 0\ngdp 2030 1\nEND",
    ] {
      expect ask_on("second", request) == "ERR missing"
    }

    restart()
    expect ask("RUNS") == "OK runs=0"
    expect describe(["a"]).all(reply => reply == "ERR missing")
    expect ask(sample_file) == "OK unchanged\n".repeat(4).trim_end()
  })
}

test "a removed run's name is free for START or BRANCH, and a refused REMOVE changes nothing" {
  score = """
    arrivals first n=1 bias=-20 mae=20 rmse=20
    arrivals latest n=1 bias=-20 mae=20 rmse=20
    OK step=1 date=2024-02-10 event=release:january scored=1 waiting=0
    """
  with_server(() => {
    remove_trial()
    expect ask("START a 2024-02-01") == "OK step=0 date=2024-02-01 event=start"
    expect ask("READ a 1") == "ERR ahead"
    expect ask("NEXT a 0") == "ERR unacknowledged"
    expect ask("HISTORY a") == "step=0 date=2024-02-01 event=start forecasts=0\nOK steps=1"

    _ = step("a 0", "arrivals 2024-01 880")
    restart()
    expect ask("SCORE a") == score

    _ = ask("START b 2024-03-10")
    expect ack("b 0", "arrivals 2024-03 1160") == "OK forecasts=1"
    remove("b")
    _ = ask("BRANCH b a 0")
    expect ask("STATUS b") == "OK step=0 date=2024-02-01 event=start forecasts=0 parent=a:0"
    remove("b")

    for (request, code) in [
      ("REMOVE", "arguments"),
      ("REMOVE a b", "arguments"),
      ("REMOVE A b", "arguments"),
      ("REMOVE A", "bad_name"),
      ("REMOVE nobody", "missing"),
    ] {
      expect ask(request) == "ERR {code}"
    }

    expect ask("SCORE a") == score
  })
}

test "removing a run and using its name again changes none of its family, even in older data" {
  first = each(0..4)
  second = each(0..3)
  with_data(branched_data, () => {
    var left = copy family
    for at in [first, second, 0] {
      run = left.remove(at)
      before = describe(left)
      remove(run)
      expect describe(left) == before

      _ = ask("START {run} 2024-03-10")
      expect step("{run} 0").ends_with("OK step=1 date=2024-04-10 event=release:march")
      restart()
      expect describe(left) == before

      remove(run)
      expect describe(left) == before
    }
  })
}

test "a run under its relatives' old name is just like one under a fresh name" {
  beginning = each("START ? 2024-02-01", "BRANCH ? c 0", "BRANCH ? d 1", "BRANCH ? c 2")
  var transcripts = List<List<Text>>()
  for run in ["fresh", "a", "b"] {
    with_data(branched_data, () => {
      for old_run in ["a", "b"] { remove(old_run) }
      restart()
      var replies: List<Text> = [ask(beginning.replace("?", run))]
      for number in 0..3 {
        replies += [
          ack("{run} {number}", "arrivals 2024-0{number + 1} 1"),
          ask("NEXT {run} {number}"),
        ]
      }

      expect ask("STATUS {run}").starts_with("OK step=3 ")
      transcripts.push(replies + describe([run, "c", "d"]))
    })
  }

  expect transcripts.all(transcript => transcript == transcripts[0])
}

test "a new run gets its own figures, even if it's at once removed and replaced by a later one" {
  request = each("START b 2024-03-01", "BRANCH b a 0")
  with_server(() => {
    start_after_january()
    answers = ask_at_once([request, "REMOVE b", "START b 2025-01-01"])
    expect answers[0] == ask("KNOWN a") or answers[0] == "ERR exists"
  })
}

test "a step that's been taken is confirmed, even if its run is at once removed" {
  (request, reply) =
    each(("NEXT a 0", february), ("FINISH a", "OK step=1 date=2024-12-01 event=finish forecasts=0"))
  with_server(() => {
    start_after_january()
    expect ack("a 0", "gdp 2030 1") == "OK forecasts=1"
    answers = ask_at_once([request, "BRANCH witness a 1", "REMOVE a"])
    was_taken = answers[1].contains("OK step=1 ")
    expect answers[0] == reply or (answers[0] == "ERR missing" and not was_taken)
  })
}

test "requests that race with a removal get all of their usual reply, or find the run missing" {
  request = each("KNOWN a", "READ a 3", "COMPARE a b", "BRANCH e a 3")
  with_data(branched_data, () => {
    usual = ask(if request.starts_with("BRANCH") { "KNOWN a" } else { request })
    answers = ask_at_once([request, "REMOVE a", "REMOVE a"])
    expect answers[0] == usual or answers[0] == "ERR missing"
    expect answers[1..].sorted() == ["ERR missing", "OK removed"]
    if request.starts_with("BRANCH") { expect ask("KNOWN e") == answers[0] }
  })
}

// ## Failures

test "a release isn't delivered while the forecasts can't be locked on disk" {
  with_server(() => {
    start_after_january()
    expect ack("a 0", "gdp 2030 1") == "OK forecasts=1"
    set_disk_fault(:full)
    reply = write_bytes("writer", "NEXT a 0\nSTATUS a\n", 10s)
    expect reply.bytes().starts_with("ERR unsaved ") and reply.is_closed()
    expect not reply.bytes().contains("OK")
    expect ask("READ a 1") == "ERR ahead"

    set_disk_fault(:ok)
    expect ask("NEXT a 0") == february
  })
}

test "another client can't read a step that's still being saved, and a shutdown waits for it" {
  with_server(() => {
    start_after_january()
    expect ack("a 0", "gdp 2030 1") == "OK forecasts=1"
    set_disk_fault(:slow(1s))
    (reply, _) = tasks.all(
      () => ask("NEXT a 0"),
      () => {
        wait(100ms)
        expect ask_on("reader", "READ a 1") == "ERR ahead"
        send_sigterm()
      },
    )
    expect reply == february
  })
}

// The second request changes nothing itself, but its answer rests on the first one's change.
test "a request that repeats or clashes with an unsaved write isn't answered until that's saved" {
  release = "LOAD 2025-01-10 dec\ngdp 2024 1\nEND"
  (first, second, answer) = each(
    (release, release, "OK unchanged"),
    ("NEXT a 0", "NEXT a 0", february),
    ("NEXT a 0", "ACK a 0\ngdp 2030 2\nEND", "ERR locked"),
    ("FINISH a", "FINISH a", "OK step=1 date=2024-12-01 event=finish forecasts=0"),
    ("BRANCH b a 0", "START b 2024-01-01", "ERR exists"),
    ("REMOVE a", "REMOVE a", "ERR missing"),
  )
  loses_power = each(false, true)
  with_server(() => {
    start_after_january()
    expect ack("a 0", "gdp 2030 1") == "OK forecasts=1"
    set_disk_fault(:slow(2s))
    (_, reply, _) = tasks.all(
      () => ask(first),
      () => {
        wait(100ms)
        ask_on("other", second)
      },
      () => {
        wait(1s)
        if loses_power { power_loss() }
      },
    )
    expect reply == if loses_power { "" } else { answer }
  })
}

// These run many times, each with a different fault inside `simulate`: a crash, a power loss, a
// full disk or a failed sync, at each write and sync in turn.
test "whatever fails, a client that has seen a release can't change its forecast" {
  with_server(() => {
    start_after_january()
    expect ack("a 0", "arrivals 2024-02 980") == "OK forecasts=1"
    reply = simulate(() => ask("NEXT a 0"))

    change = ask_on("after", "ACK a 0\narrivals 2024-02 1000\nEND")
    expect change == "ERR locked" or (change == "OK forecasts=1" and not reply.contains("arrivals"))
    expect not (reply == "ERR unsaved" and change == "ERR locked")
    expect ask_on("after", "NEXT a 0") == february

    restart()
    kept = if change == "ERR locked" { 980 } else { 1000 }
    expect ask("FORECASTS a 0") == "arrivals 2024-02 {kept}\nOK forecasts=1"
    expect ask("READ a 1") == february
  })
}

test "whatever fails, a release is loaded whole or not at all, and a confirmed one is kept" {
  with_server(() => {
    reply = simulate(() => load("2024-02-10 jan", "arrivals 2024-01 900\ncpi 2024-01 1"))

    known = ask_on("after", "START a 2024-03-01")
    nothing = "OK step=0 date=2024-03-01 event=start"
    whole = "arrivals 2024-01 900 2024-02-10\ncpi 2024-01 1 2024-02-10\n{nothing}"
    expect known == whole or (known == nothing and reply != "OK loaded")
  })
}

test "whatever fails, a change to a run is made whole or not at all, and a confirmed one is kept" {
  set_time_limit(120s)
  at_start = "OK step=0 date=2024-03-01 event=start"
  (request, run, changed) = each(
    ("START b 2024-03-01", "b", "{at_start} forecasts=0"),
    ("BRANCH b a 0", "b", "{at_start} forecasts=0 parent=a:0"),
    ("ACK a 0\ngdp 2031 2\ngdp 2032 3\nEND", "a", "{at_start} forecasts=2"),
    ("FINISH a", "a", "OK step=1 date=2024-12-01 event=finish forecasts=0"),
  )
  with_server(() => {
    start_after_january()
    expect ack("a 0", "gdp 2030 1") == "OK forecasts=1"
    unchanged = ask("STATUS {run}")
    reply = simulate(() => ask(request))

    status = ask_on("after", "STATUS {run}")
    was_told = reply.contains("OK") or reply.contains("arrivals")
    expect status == changed or (status == unchanged and not was_told)
    expect not (reply == "ERR unsaved" and status == changed)

    restart()
    if status == changed { expect ask("STATUS {run}") == changed }
  })
}

test "whatever fails, a run is removed whole or not at all, and never comes back once that's confirmed" {
  set_time_limit(120s)
  questions = ["HISTORY b", "COMPARE a b"]
  with_data(branched_data, () => {
    before = questions.map(question => ask(question))
    branch = ask("SCORE c")
    reply = simulate(() => ask("REMOVE b"))

    for connection in ["after", "client"] {
      answers = questions.map(question => ask_on(connection, question))
      is_gone = answers.all(answer => answer == "ERR missing")
      expect (is_gone and reply != "ERR unsaved") or (answers == before and reply != "OK removed")
      expect ask_on(connection, "SCORE c") == branch
      restart()
    }
  })
}

test "a long run stays removed if the power or the disk fails while its steps are being deleted" {
  set_time_limit(120s)
  loses_power = each(false, true)
  steps = List.filled_by(2_500, number => "ACK a {number}\ngdp 2030 1\nEND\nNEXT a {number}\n")
  with_server(() => {
    _ = write_bytes("loader", "{release_file(2_500)}START a 2024-01-01\n{steps.join("")}", 2m)
    _ = ask("BRANCH b a 3")
    branch = describe(["b"])
    expect ask("STATUS a").starts_with("OK step=2500 ")

    set_disk_fault(:slow(1s))
    (reply, _) = tasks.all(
      () => ask("REMOVE a"),
      () => {
        wait(1.5s)
        if loses_power { power_loss() } else { set_disk_fault(:full) }
      },
    )
    expect reply == if loses_power { "" } else { "OK removed" }

    set_disk_fault(:ok)
    if loses_power { start([]) }
    expect ask_on("after", "START a 2024-01-01") == "OK step=0 date=2024-01-01 event=start"
    restart()
    expect ask("HISTORY a") == "step=0 date=2024-01-01 event=start forecasts=0\nOK steps=1"
    expect describe(["b"]) == branch
  })
}

test "runs, branches and pending forecasts are as they were after a power failure" {
  with_server(() => {
    start_after_january()
    expect step("a 0", "arrivals 2024-02 980") == february
    _ = ask("BRANCH b a 1")
    for run in ["a", "b"] { expect ack("{run} 1", "{run} 2024 1") == "OK forecasts=1" }
    _ = ask("FINISH a")
    questions = ["RUNS", "HISTORY b", "READ b 0", "KNOWN b", "FORECASTS b 1", "SCORE a", "SCORE b"]
    before = questions.map(question => ask(question))

    restart()
    expect questions.map(question => ask(question)) == before
  })
}

// ## Against the model

// What random requests are made from. Each list is in order.
data Choices {
  dates: List<Text>,  // There are nine dates, twelve periods and two series.
  periods: List<Text>,
  series: List<Text>,
  has_any_value: Bool,  // Otherwise they're small whole numbers, which often tie.
}

fn plain_choices() -> Choices {
  Choices {
    dates: List.filled_by(9, day => "2024-01-0{day + 1}"),
    periods: List.filled_by(12, month => "2023-{(month + 1).zero_pad(2)}"),
    series: ["arrivals", "cpi"],
    has_any_value: false,
  }
}

// These dates are on both sides of day 0, and many of the names begin with another.
fn awkward_choices() -> Choices {
  Choices {
    dates: [
      "0000-01-01", "1969-12-31", "1970-01-01", "1999-12-31", "2000-01-01", "2024-02-29",
      "2024-03-01", "2400-12-31", "9999-12-31",
    ],
    periods: [
      "0000", "2023-W53", "2024", "2024-01", "2024-01-01", "2024-02", "2024-02-29", "2024-Q1",
      "2024-W01", "9999", "9999-12", "9999-12-31",
    ],
    series: ["cpi", "cpi.food"],
    has_any_value: true,
  }
}

// Most of those periods are too late for a release on the first dates, and most of these aren't.
fn ancient_choices() -> Choices {
  Choices {
    ..awkward_choices(),
    periods: [
      "0000", "0000-01", "0000-01-01", "0000-W01", "1970-W01", "1999-12-31", "1999-W52", "2000",
      "2024-02-29", "2024-03", "2024-W10", "9999-W53",
    ],
  }
}

fn Choices.value(self, edit rng: random.Rng) -> Int {
  if not @has_any_value { return (rng.below(20) - 5) * 1_000_000 }
  limit = 1_000.pow(rng.below(7))  // This is from a millionth to a trillion.
  size = if rng.below(3) == 0 { limit } else { rng.below(limit) }
  if rng.below(2) == 0 { size } else { -size }
}

// Periods from the place `near` are chosen, so that releases revise each other and meet forecasts.
fn Choices.rows(self, edit rng: random.Rng, near: Int) -> List<Row> {
  var rows = List<Row>()
  for series in [@series[..1], @series[1..], @series[..]][rng.below(3)] {
    first = near + rng.below(3)
    for place in first..=first + rng.below(2) {
      rows.push(Row { series, period: @periods[place], value: @value(edit rng) })
    }
  }

  rows
}

fn Choices.load(self, edit rng: random.Rng) -> Action {
  day = rng.below(9)
  :load(@dates[day], "release-{rng.below(3)}", @rows(edit rng, day))
}

// Most of these are for a run's current step, so that runs get somewhere.
fn Choices.actions(self, edit rng: random.Rng, plain: Model) -> List<Action> {
  run = "run-{rng.below(3)}"
  other = "run-{rng.below(3)}"
  any_step = rng.below(plain.last_step(run) + 2)
  number = if rng.below(5) == 0 { any_step } else { plain.last_step(run) }
  acknowledge = Action.ack(run, number, @rows(edit rng, 3 + rng.below(6)))
  reports: List<Action> = [
    :score(run),
    :horizons(run),
    :errors(run, @series[0]),
    :errors(run, @series[1]),
    :compare(run, other),
  ]
  match rng.below(30) {
    0..=3 => [@load(edit rng)]
    4 => [:start(run, @dates[rng.below(5)])]
    5..=7 => [:branch(other, run, any_step), :history(other), :runs]
    8 => [acknowledge, :finish(run)][..] + reports
    9 => [acknowledge, :status(run)]
    10 => [:next(run, number)]
    11..=16 => [Action.read(run, any_step), :forecasts(run, any_step), :known(run)][..] + reports
    else => [acknowledge, :next(run, number)]
  }
}

test "the server agrees with a plain model, even after a power failure, and no row is dated after its run" {
  set_time_limit(120s)
  choices = each(plain_choices(), awkward_choices(), ancient_choices())
  var rng = random.new(each(0..40)), plain = Model.new()
  with_server(() => {
    var actions = List.filled_by(6, _ => choices.load(edit rng))
    actions.push(:start("run-0", choices.dates[1]))
    for round in 0..80 {
      if round == 50 { restart() }

      for action in actions {
        reply = ask(action.request())
        expect reply == plain.reply(action)
        expect has_no_later_row(reply)
      }

      actions = choices.actions(edit rng, plain)
    }
  })
}

fn has_no_later_row(reply: Str) -> Bool {
  (rows, ending) = reply.cut_text("OK step=")
  today = (ending?.cut_text(" date=").1 else return true).first_bytes(10)
  rows.lines()
    .all(row => if row.words().list() is [_, _, _, published] { published <= today } else { true })
}

// These dates are around the ends of a week, a year and a month, and several releases share each.
const close_dates: List<Text> = [
  "2024-12-28", "2024-12-29", "2024-12-30", "2024-12-31", "2025-01-01", "2025-01-31", "2025-02-01",
]

const close_periods: List<Text> = [
  "2024", "2024-11", "2024-12", "2024-12-28", "2024-Q4", "2024-W53", "2025-W01",
]

// Each series and period has a row one time in `odds`.
fn scattered_rows(edit rng: random.Rng, odds: Int) -> List<Row> {
  var rows = List<Row>()
  for series in ["x", "y"] {
    for period in close_periods {
      value = (rng.below(7) - 3) * 500_000
      if rng.below(odds) == 0 { rows.push(Row { series, period, value }) }
    }
  }

  rows
}

fn scattered_load(edit rng: random.Rng) -> List<Action> {
  rows = scattered_rows(edit rng, 12)
  date = close_dates[rng.below(close_dates.size)]
  if rows.is_empty() { [] } else { [:load(date, "r{rng.below(1_000)}", rows)] }
}

fn rival_actions(edit rng: random.Rng, plain: Model, run: Str, other: Str) -> List<Action> {
  number = plain.last_step(run)
  rows = scattered_rows(edit rng, 2).filter(row => not plain.has_figure(run, row))
  acks: List<Action> = if rows.is_empty() { [] } else { [:ack(run, number, rows)] }
  match rng.below(40) {
    0..=2 => scattered_load(edit rng)
    3 => [:start(run, close_dates[rng.below(3)])]
    4..=6 => [:branch(other, run, rng.below(number + 1))]
    7 => acks + [:finish(run)]
    8..=11 => acks
    else => acks + [:next(run, number)]
  }
}

test "runs that keep forecasting the same things agree with the model, and swapping them swaps the numbers" {
  set_time_limit(120s)
  var rng = random.new(each(0..24)), plain = Model.new(), compared = 0
  with_server(() => {
    var actions = List.filled_by(20, _ => scattered_load(edit rng)).flat_map(it => it)
    for run in ["run-0", "run-1"] { actions.push(:start(run, "2024-12-27")) }
    for _ in 0..120 {
      (run, other) = ("run-{rng.below(5)}", "run-{rng.below(5)}")
      actions += rival_actions(edit rng, plain, run, other)
      actions += [:horizons(run), :errors(run, "y"), :compare(run, other)]
      for action in actions { expect ask(action.request()) == plain.reply(action) }
      actions.clear()

      reply = ask("COMPARE {run} {other}")
      expect ask("COMPARE {other} {run}") == swapped(reply)
      if reply.contains("closer") { compared += 1 }
    }
  })

  expect compared > 0
}

test "runs that keep being branched, removed and named again agree with the model" {
  set_time_limit(120s)
  var rng = random.new(each(0..24)), plain = Model.new()
  with_server(() => {
    var actions = List.filled_by(20, _ => scattered_load(edit rng)).flat_map(it => it)
    actions.push(:start("run-0", "2024-12-27"))
    for round in 0..150 {
      if round == 100 { restart() }

      (run, other) = ("run-{rng.below(4)}", "run-{rng.below(4)}")
      any_step = rng.below(plain.last_step(run) + 1)
      actions += match rng.below(20) {
        0 => [Action.remove(other)]
        1 => [Action.remove(other), :start(other, "2024-12-27")]
        2..=6 => [Action.remove(other), :branch(other, run, any_step)]
        else => rival_actions(edit rng, plain, run, other)
      }

      actions += [:runs, :read(run, any_step), :forecasts(run, any_step), :score(run)]
      actions += [:horizons(run), :compare(run, other)]
      for action in actions { expect ask(action.request()) == plain.reply(action) }
      actions.clear()
    }
  })
}

// ## Archives that are mostly revisions

// Returns a release for each of `count` days. Each repeats some years of one of the datasets, whose
// first and last years may move on, and may add a figure of its own at either end of the order.
fn vintages(edit rng: random.Rng, count: Size, years: Size) -> List<Action> {
  datasets = 1 + rng.below(2)
  (first_pace, last_pace) = [(0, 0), (0, 1), (1, 1)][rng.below(3)]
  extras = ["a", "z"].filter(_ => rng.below(2) == 0)
  List.filled_by(count, day => {
    date = time.Date.from_day_number(day)
    var rows = extras.map(series => Row { series, period: "{date}", value: 1 })
    for year in first_pace * day / 4..years + last_pace * day / 4 {
      rows.push(Row { series: "s{day % datasets}", period: "{1000 + year}", value: day })
    }

    Action.load("{date}", "vintage", rows.sorted_by(row => row.series[..]))
  })
}

// Returns how many steps of computation a request takes, which is the same on any machine.
fn work_per_row(request: Str) -> Int {
  before = runtime.read(:test_steps) else panic("a test counts its steps")
  reply = ask(request)
  after = runtime.read(:test_steps) else panic("a test counts its steps")
  expect reply.contains("\nOK ")
  (after - before) / reply.count("\n")
}

test "the work of sending figures goes by how many are sent, however often they've been revised" {
  set_time_limit(120s)
  var rng = random.new(each(0..8))
  var loads = vintages(edit rng, count: 100, years: 300)
  rng.shuffle(edit loads)
  with_server(() => {
    for action in loads { expect ask(action.request()) == "OK loaded" }

    usual = work_per_row("START first 1970-01-01")
    expect ack("first 0", "gdp 2030 1") == "OK forecasts=1"
    _ = ask("FINISH first")
    for request in ["START a 1970-04-01", "BRANCH b a 0", "KNOWN b", "READ a 0", "READ first 1"] {
      expect work_per_row(request) < 8 * usual
    }
  })
}

test "vintages that are loaded in any order, among runs, are delivered as the model says" {
  set_time_limit(120s)
  var rng = random.new(each(0..12)), plain = Model.new()
  var loads = vintages(edit rng, count: 40, years: 20)
  rng.shuffle(edit loads)
  with_server(() => {
    for round in 0..4 {
      var actions = copy loads[10 * round..10 * (round + 1)]
      actions.push(:start("run-{round}", "{time.Date.from_day_number(rng.below(40))}"))
      for earlier in 0..round {
        (run, number) = ("run-{earlier}", round - earlier - 1)
        actions.push(:ack(run, number, [Row { series: "gdp", period: "2030", value: 1 }]))
        actions.push(if rng.below(3) == 0 { :finish(run) } else { :next(run, number) })
        actions += [:read(run, 0), :read(run, number + 1), :known(run)]
      }

      for action in actions { expect ask(action.request()) == plain.reply(action) }
    }
  })
}
