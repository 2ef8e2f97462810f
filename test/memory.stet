// Runs the built server with its memory full.
import net
import settings
import server/listener
import ./harness { ask, ask_anew, check, days_after, load, ones, with_server }

// Starts runs with 1,000 forecasts each until a write is refused, and returns their names.
fn fill_memory(port: net.Port) -> List<Text> {
  socket = net.connect("127.0.0.1", port)
  var connection = listener.wrap_outgoing(socket.id(), 2m), runs = List<Text>()
  forecasts = ones(1_000, "2030").join("\n")
  loop {
    run = "filler-{runs.size}"
    var reply = ask(edit connection, "START {run} 1990-01-01")
    if reply[0].starts_with("OK ") {
      reply = ask(edit connection, "ACK {run} 0\n{forecasts}\nEND")
      runs.push(run)
    }

    if reply[0].starts_with("OK ") { continue }
    check(reply[0].starts_with("ERR unsaved "), reply[0])
    return runs
  }
}

fn remove_all(port: net.Port, runs: [Text]) {
  socket = net.connect("127.0.0.1", port)
  var connection = listener.wrap_outgoing(socket.id(), 2m)
  for run in runs {
    check(ask(edit connection, "REMOVE {run}") == ["OK removed"], "REMOVE {run}")
  }
}

// A client that has paused in a reply doesn't hold on to the room of runs that are removed
// meanwhile.
fn check_room_during_pause(port: net.Port) {
  socket = net.connect("127.0.0.1", port)
  var connection = listener.wrap_outgoing(socket.id(), 2m)
  for day in 0..200 {
    date = days_after("2010-01-01", day)
    load(edit connection, "{date} daily", ones(500, "{date}"))
  }

  _ = ask(edit connection, "START a 2020-01-01")
  fillers = fill_memory(port)
  connection.send("READ a 0\n")
  _ = connection.read_line(1_000)

  remove_all(port, fillers)
  check(fill_memory(port).size > fillers.size / 2, "using the room of removed runs")
  check(ask(edit connection, "").size == 100_000, "reading the rest of the reply")
}

fn main() {
  port = settings.port("PORT") else panic("PORT isn't set")
  with_server(port, "pause", "64M", () => check_room_during_pause(port))
}
