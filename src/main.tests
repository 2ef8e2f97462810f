// Starting the server on stored data. The scenes on every other subject are in scenes/.
import time
import server/rules
import server/scenarios { start }
import ./archive { Archive }
import ./figures { Figure }
import ./scenes/client { ask, describe, load, step, with_data, with_server }
import ./scenes/fixtures { branched_data, early_data, family, grow_family }

with scenarios

// ## Older data

test "an early release that's already stored is kept, delivered and scored" {
  with_data(early_data, () => {
    figure = "arrivals 2024-02 1000 2023-03-10"
    expect ask("READ a 0") == "{figure}\nOK step=0 date=2023-06-01 event=start"
    expect load("2023-03-10 february", "arrivals 2024-02 1000") == "OK unchanged"
    expect load("2023-03-10 february", "arrivals 2024-02 1001") == "ERR conflict"
    expect load("2024-04-10 march", "arrivals 2024-03 1200") == "OK loaded"

    _ = ask("START b 2023-01-01")
    place = "OK step=1 date=2023-03-10 event=release:february"
    expect step("b 0", "arrivals 2024-02 1030") == "{figure}\n{place}"
    expect ask("SCORE b") == """
      arrivals first n=1 bias=30 mae=30 rmse=30
      arrivals latest n=1 bias=30 mae=30 rmse=30
      {place} scored=1 waiting=0
      """
  })
}

test "runs and branches in older data are the same as new ones" {
  var replies = List<Text>()
  with_server(() => {
    grow_family()
    replies = describe(family)
  })

  with_data(branched_data, () => { expect describe(family) == replies })
}

// ## Damaged data

// Saves a run that has had a release which isn't stored.
fn save_unsound_run() {
  date = time.Date { year: 2024, month: 1, day: 1 }
  var other = Archive.new()
  _ = other.load(date, "lost", [Figure { series: "cpi", period: "2023", value: 1 }])
  with saved_state.Store = database.open_in("data") {
    database.change(rules.no_caller(), (state, tx) => {
      tx.skip_proof()
      state.runs.start("a", date, other)
    })

    database.close()
  }
}

test "the server refuses to start on runs that aren't sound" {
  scenarios.run(
    () => {
      save_unsound_run()
      main()
    },
    autostart: false,
    settings: ["--port", "8090"],
    () => {
      since = scenarios.checkpoint()
      start([])
      expect since.exit_codes() == [4] and since.was_logged("the data is damaged")
      expect not since.output().contains("listening")
    },
  )
}
