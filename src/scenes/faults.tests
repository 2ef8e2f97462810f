// Crashes, power failures and bad disks take back nothing that a client has been told.
import tasks
import server/scenarios { power_loss, send_sigterm, set_disk_fault, start, wait, write_bytes }
import ./client { ack, ask, ask_on, describe, load, restart, step, with_data, with_server }
import ./fixtures { branched_data, february, release_file, start_after_january }

with scenarios

// ## One fault at a chosen moment

test "runs, branches and pending forecasts are as they were after a power failure" {
  with_server(() => {
    start_after_january()
    expect step("a 0", "arrivals 2024-02 980") == february
    _ = ask("BRANCH b a 1")
    for run in ["a", "b"] { expect ack("{run} 1", "{run} 2024 1") == "OK forecasts=1" }
    _ = ask("FINISH a")
    questions = ["RUNS", "HISTORY b", "READ b 0", "KNOWN b", "FORECASTS b 1", "SCORE a", "SCORE b"]
    before = questions.map(question => ask(question))

    restart()
    expect questions.map(question => ask(question)) == before
  })
}

test "a release isn't delivered while the forecasts can't be locked on disk" {
  with_server(() => {
    start_after_january()
    expect ack("a 0", "gdp 2030 1") == "OK forecasts=1"
    set_disk_fault(:full)
    reply = write_bytes("writer", "NEXT a 0\nSTATUS a\n", 10s)
    expect reply.bytes().starts_with("ERR unsaved ") and reply.is_closed()
    expect not reply.bytes().contains("OK")
    expect ask("READ a 1") == "ERR ahead"

    set_disk_fault(:ok)
    expect ask("NEXT a 0") == february
  })
}

test "a write that the disk fails is told whether it may have been saved, and nothing follows it" {
  (fault, line) = each(
    (
      scenarios.DiskFault.full,
      "unsaved the server can't save that now, and nothing has changed; removing runs frees room",
    ),
    (scenarios.DiskFault.error, "unsure that may or may not have been saved"),
  )
  with_server(() => {
    set_disk_fault(fault)
    reply = write_bytes("client", "START a 2024-01-01\nRUNS\n", 10s)
    expect reply.bytes().utf8_lossy() == "ERR {line}\n" and reply.is_closed()
  })
}

test "another client can't read a step that's still being saved, and a shutdown waits for it" {
  with_server(() => {
    start_after_january()
    expect ack("a 0", "gdp 2030 1") == "OK forecasts=1"
    set_disk_fault(:slow(1s))
    (reply, _) = tasks.all(
      () => ask("NEXT a 0"),
      () => {
        wait(100ms)
        expect ask_on("reader", "READ a 1") == "ERR ahead"
        send_sigterm()
      },
    )
    expect reply == february
  })
}

// The second request changes nothing itself, but its answer rests on the first one's change.
test "a request that repeats or clashes with an unsaved write isn't answered until that's saved" {
  release = "LOAD 2025-01-10 dec\ngdp 2024 1\nEND"
  (first, second, answer) = each(
    (release, release, "OK unchanged"),
    ("NEXT a 0", "NEXT a 0", february),
    ("NEXT a 0", "ACK a 0\ngdp 2030 2\nEND", "ERR locked"),
    ("FINISH a", "FINISH a", "OK step=1 date=2024-12-01 event=finish forecasts=0"),
    ("BRANCH b a 0", "START b 2024-01-01", "ERR exists"),
    ("REMOVE a", "REMOVE a", "ERR missing"),
  )
  loses_power = each(false, true)
  with_server(() => {
    start_after_january()
    expect ack("a 0", "gdp 2030 1") == "OK forecasts=1"
    set_disk_fault(:slow(2s))
    (_, reply, _) = tasks.all(
      () => ask(first),
      () => {
        wait(100ms)
        ask_on("other", second)
      },
      () => {
        wait(1s)
        if loses_power { power_loss() }
      },
    )
    expect reply == if loses_power { "" } else { answer }
  })
}

test "a long run stays removed if the power or the disk fails while its steps are being deleted" {
  set_time_limit(120s)
  loses_power = each(false, true)
  steps = List.filled_by(2_500, number => "ACK a {number}\ngdp 2030 1\nEND\nNEXT a {number}\n")
  with_server(() => {
    _ = write_bytes("loader", "{release_file(2_500)}START a 2024-01-01\n{steps.join("")}", 2m)
    _ = ask("BRANCH b a 3")
    branch = describe(["b"])
    expect ask("STATUS a").starts_with("OK step=2500 ")

    set_disk_fault(:slow(1s))
    (reply, _) = tasks.all(
      () => ask("REMOVE a"),
      () => {
        wait(1.5s)
        if loses_power { power_loss() } else { set_disk_fault(:full) }
      },
    )
    expect reply == if loses_power { "" } else { "OK removed" }

    set_disk_fault(:ok)
    if loses_power { start([]) }
    expect ask_on("after", "START a 2024-01-01") == "OK step=0 date=2024-01-01 event=start"
    restart()
    expect ask("HISTORY a") == "step=0 date=2024-01-01 event=start forecasts=0\nOK steps=1"
    expect describe(["b"]) == branch
  })
}

// ## Every fault in turn

// These run many times, each with a different fault inside `simulate`: a crash, a power loss, a
// full disk or a failed sync, at each write and sync in turn. The fault may break the usual
// connection, so they use the one called "after" until the next restart.

test "whatever fails, a client that has seen a release can't change its forecast" {
  with_server(() => {
    start_after_january()
    expect ack("a 0", "arrivals 2024-02 980") == "OK forecasts=1"
    reply = simulate(() => ask("NEXT a 0"))

    change = ask_on("after", "ACK a 0\narrivals 2024-02 1000\nEND")
    expect change == "ERR locked" or (change == "OK forecasts=1" and not reply.contains("arrivals"))
    expect not (reply == "ERR unsaved" and change == "ERR locked")
    expect ask_on("after", "NEXT a 0") == february

    restart()
    kept = if change == "ERR locked" { 980 } else { 1000 }
    expect ask("FORECASTS a 0") == "arrivals 2024-02 {kept}\nOK forecasts=1"
    expect ask("READ a 1") == february
  })
}

test "whatever fails, a release is loaded whole or not at all, and a confirmed one is kept" {
  with_server(() => {
    reply = simulate(() => load("2024-02-10 jan", "arrivals 2024-01 900\ncpi 2024-01 1"))

    known = ask_on("after", "START a 2024-03-01")
    nothing = "OK step=0 date=2024-03-01 event=start"
    whole = "arrivals 2024-01 900 2024-02-10\ncpi 2024-01 1 2024-02-10\n{nothing}"
    expect known == whole or (known == nothing and reply != "OK loaded")
  })
}

test "whatever fails, a change to a run is made whole or not at all, and a confirmed one is kept" {
  set_time_limit(120s)
  at_start = "OK step=0 date=2024-03-01 event=start"
  (request, run, changed) = each(
    ("START b 2024-03-01", "b", "{at_start} forecasts=0"),
    ("BRANCH b a 0", "b", "{at_start} forecasts=0 parent=a:0"),
    ("ACK a 0\ngdp 2031 2\ngdp 2032 3\nEND", "a", "{at_start} forecasts=2"),
    ("FINISH a", "a", "OK step=1 date=2024-12-01 event=finish forecasts=0"),
  )
  with_server(() => {
    start_after_january()
    expect ack("a 0", "gdp 2030 1") == "OK forecasts=1"
    unchanged = ask("STATUS {run}")
    reply = simulate(() => ask(request))

    status = ask_on("after", "STATUS {run}")
    was_told = reply.contains("OK") or reply.contains("arrivals")
    expect status == changed or (status == unchanged and not was_told)
    expect not (reply == "ERR unsaved" and status == changed)

    restart()
    if status == changed { expect ask("STATUS {run}") == changed }
  })
}

test "whatever fails, a run is removed whole or not at all, and never comes back once that's confirmed" {
  set_time_limit(120s)
  questions = ["HISTORY b", "COMPARE a b"]
  with_data(branched_data, () => {
    before = questions.map(question => ask(question))
    branch = ask("SCORE c")
    reply = simulate(() => ask("REMOVE b"))

    for connection in ["after", "client"] {
      answers = questions.map(question => ask_on(connection, question))
      is_gone = answers.all(answer => answer == "ERR missing")
      expect (is_gone and reply != "ERR unsaved") or (answers == before and reply != "OK removed")
      expect ask_on(connection, "SCORE c") == branch
      restart()
    }
  })
}
