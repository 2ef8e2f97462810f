// Removes the runs that take the most memory to read, from a built server that has very little.
import net
import settings
import server/listener
import ./harness {
  ask, ask_anew, check, days_after, fill_memory, load, remove_all, rows, with_server,
}

fn take_step(edit connection: listener.Connection, run: Str, step: Int) {
  _ = ask(edit connection, "ACK {run} {step}\ngdp 2030 1\nEND")
  check(ask(edit connection, "NEXT {run} {step}").size == 2, "stepping")
}

// Returns a run that has steps from 999 others, which have been removed. Each has the longest name.
fn grow_deep_branch(port: net.Port) -> Text {
  socket = net.connect("127.0.0.1", port)
  var connection = listener.wrap_outgoing(socket.id(), 2m)
  for day in 0..1_000 {
    date = days_after("2010-01-01", day)
    load(edit connection, "{date} daily", ["fx {date} 1"])
  }

  names = List.filled_by(1_000, number => number.zero_pad(64))
  _ = ask(edit connection, "START {names[0]} 2009-12-31")
  for step in 0..999 {
    take_step(edit connection, names[step], step)
    _ = ask(edit connection, "BRANCH {names[step + 1]} {names[step]} {step + 1}")
    _ = ask(edit connection, "REMOVE {names[step]}")
  }

  take_step(edit connection, names[999], 999)
  names[999]
}

fn check_is_missing(port: net.Port, run: Str) {
  check(ask_anew(port, "STATUS {run}")[0].starts_with("ERR missing "), "STATUS of a removed run")
}

fn check_deep_removal(port: net.Port, memory: Setting) {
  var run = ""
  with_server(port, "deep-{memory}", memory, () => {
    run = grow_deep_branch(port)
    _ = fill_memory(port)
    remove_all(port, [run])
    check_is_missing(port, run)
  })

  with_server(port, "deep-{memory}", memory, () => check_is_missing(port, run))
}

// A removal reads the run and its relatives, and deletes its steps. So this makes each of those as
// large as the limits allow, and fills the memory again before every removal.
fn check_largest_removals(port: net.Port) {
  deep = grow_deep_branch(port)
  forecasts = rows(1_000, 2030, "-1000000000000")
  (twin, heavy) = ("t".repeat(64), "h".repeat(64))
  var requests: List<Text> = ["BRANCH {twin} {deep} 1000", "START {heavy} 2009-12-31"]
  for run in [deep, twin] { requests.push("ACK {run} 1000\n{forecasts}") }
  for step in 0..10 {
    requests += ["ACK {heavy} {step}\n{forecasts}", "NEXT {heavy} {step}"]
  }

  for request in requests {
    check(ask_anew(port, request).any(line => line.starts_with("OK ")), request.first_bytes(80))
  }

  for run in [deep, heavy, twin] {
    _ = fill_memory(port, prefix: run.first_bytes(1))
    remove_all(port, [run])
    check_is_missing(port, run)
  }
}

fn main() {
  port = settings.port("PORT") else panic("PORT isn't set")
  with_server(port, "largest", "16M", () => check_largest_removals(port))
  check_deep_removal(port, "32M")
  check_deep_removal(port, "16M")
}
