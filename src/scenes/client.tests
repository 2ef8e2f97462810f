// What every scene uses to run the server and talk to it. A scene runs the real main on a simulated
// network, disk and clock.
import sim
import tasks
import server/scenarios { power_loss, start, write_bytes }
import ../main

with scenarios

// ## The server

pub fn with_server(scenario: fn()) {
  scenarios.run(main.main, settings: ["--port", "8090"], scenario)
}

// Starts the server on a data folder that has these files.
pub fn with_data(folder: [(Str, [u8])], scenario: fn()) {
  paths = folder.map(((name, _)) => "data/{name}")
  var files = List<(Str, [u8])>()
  for at, path in paths { files.push((path, folder[at].1)) }

  scenarios.run(main.main, settings: ["--port", "8090"], files: files, scenario)
}

// Cuts the power and starts the server again. The next `ask` opens a new connection.
pub fn restart() {
  power_loss()
  start([])
  scenarios.close("client")
}

// ## Any request

// Sends a request on the named connection, which stays open. Returns the reply, which is empty if
// there wasn't one. A rejection is cut down to ERR and its code.
pub fn ask_on(connection: Str, request: Str) -> Text {
  reply = write_bytes(connection, "{request}\n", 10s).bytes().utf8_lossy()
  if reply.words().list() is ["ERR", code, ..] { "ERR {code}" } else { reply.trim_end() }
}

pub fn ask(request: Str) -> Text { ask_on("client", request) }

// Sends each request on a connection of its own, in many orders. They're tried both with small
// delays and with none, since writes that arrive together are saved together, before any of them
// replies.
pub fn ask_at_once(requests: [Text]) -> List<Text> {
  arrive_together = each(false, true)
  simulate(only: [], () => {
    if arrive_together { sim.set_max_delay(0s) }
    tasks.map_index(requests.size, i => ask_on("client-{i}", requests[i]))
  })
}

// ## Particular requests

pub fn load(title: Str, rows: Str) -> Text { ask("LOAD {title}\n{rows}\nEND") }

pub fn ack(place: Str, rows: Str) -> Text { ask("ACK {place}\n{rows}\nEND") }

// Acknowledges a step with one forecast, and returns the next.
pub fn step(place: Str, forecast: Str = "gdp 2030 1") -> Text {
  expect ack(place, forecast) == "OK forecasts=1"
  ask("NEXT {place}")
}

pub fn remove(run: Str) { expect ask("REMOVE {run}") == "OK removed" }

// Returns the replies to all that can be asked about some runs, up to their step 3.
pub fn describe(runs: [Text]) -> List<Text> {
  var requests = List<Text>()
  for run in runs {
    requests += ["STATUS", "HISTORY", "KNOWN", "SCORE", "HORIZONS"].map(word => "{word} {run}")
    requests.push("ERRORS {run} arrivals")
    requests += runs.map(other => "COMPARE {run} {other}")
    for number in 0..=3 {
      requests += ["READ {run} {number}", "FORECASTS {run} {number}"]
    }
  }

  requests.map(request => ask(request))
}

// Swaps the two numbers in each word of a comparison.
pub fn swapped(reply: Str) -> Text {
  reply.lines().map(line => line.words().map(word => swapped_word(word)).join(" ")).join("\n")
}

fn swapped_word(word: Str) -> Text {
  [name, a, b] = word.split_in(ascii_set("=,")).list() else return word
  "{name}={b},{a}"
}
