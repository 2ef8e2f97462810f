// These tests run the real main on a simulated network, disk and clock.
import server/scenarios { power_loss, start, write_bytes }

with scenarios

fn with_server(scenario: fn()) { scenarios.run(main, settings: ["--port", "8090"], scenario) }

// Sends a request on the named connection, which stays open. Returns the reply, which is empty if
// there wasn't one. A rejection is cut down to ERR and its code.
fn ask_on(connection: Str, request: Str) -> Text {
  reply = write_bytes(connection, "{request}\n", 10s).bytes().utf8_lossy()
  if reply.words().list() is ["ERR", code, ..] { "ERR {code}" } else { reply.trim_end() }
}

fn ask(request: Str) -> Text { ask_on("client", request) }

fn load(title: Str, rows: Str) -> Text { ask("LOAD {title}\n{rows}\nEND") }

// ## Loading

test "a release can be sent again, even after a power failure, but not with other figures" {
  with_server(() => {
    expect load("2024-02-10 jan", "cpi 2024-01 101.5\narrivals 2024-01 900") == "OK loaded"
    power_loss()
    start([])
    scenarios.close("client")
    expect load("2024-02-10 jan", "arrivals 2024-01 900\ncpi 2024-01 101.50") == "OK unchanged"
    expect load("2024-02-10 jan", "arrivals 2024-01 901\ncpi 2024-01 101.5") == "ERR conflict"
    expect load("2024-02-10 jan", "arrivals 2024-01 900") == "ERR conflict"
    expect load("2024-02-11 jan", "arrivals 2024-01 901") == "OK loaded"
  })
}

test "a release with a mistake is rejected whole, and the connection carries on" {
  with_server(() => {
    good = "cpi 2024-01 1"
    expect load("2024-02-30 jan", good) == "ERR bad_date"
    expect load("2024-02-10 Jan", good) == "ERR bad_name"
    expect load("2024-02-10", good) == "ERR arguments"
    expect load("2024-02-10 jan", "{good}\ncpi 2024-02") == "ERR arguments"
    expect load("2024-02-10 jan", "{good}\ncpi 2024-2 1") == "ERR bad_period"
    for value in ["x", "NaN", "1,000", "0.0000001", "1000000000000.000001", "-1e13", "1e999"] {
      expect load("2024-02-10 jan", "{good}\ncpi 2024-02 {value}") == "ERR bad_value"
    }

    expect load("2024-02-10 jan", "{good}\ngdp 2023 5\ncpi 2024-01 2") == "ERR duplicate"
    expect ask("LOAD 2024-02-10 jan\nEND") == "ERR empty"
    expect ask("\r\nLOAD  2024-02-10 jan\r\n{good}\r\nEND\r") == "OK loaded"
  })
}

test "a release that's cut off before END isn't loaded" {
  with_server(() => {
    expect ask_on("loader", "LOAD 2024-02-10 jan\ncpi 2024-01 1") == ""
    scenarios.close("loader")
    expect load("2024-02-10 jan", "cpi 2024-01 2") == "OK loaded"
  })
}

test "a line that isn't a command, or is too long, closes the connection" {
  with_server(() => {
    (line, code) = each(("HELLO", "unknown"), ("x".repeat(257), "long"))
    reply = write_bytes("stranger", "{line}\nLOAD 2024-02-10 jan\ncpi 2024-01 1\nEND\n", 10s)
    expect reply.bytes().starts_with("ERR {code} ") and reply.is_closed()
    expect load("2024-02-10 jan", "cpi 2024-01 2") == "OK loaded"
  })
}
