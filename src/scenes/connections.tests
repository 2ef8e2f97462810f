// How a connection ends: with a refusal, at a time limit, or because the client has left.
import net
import tasks
import server/scenarios { send_sigterm, set_disk_fault, wait, write_bytes }
import ../model { Action, Model, Row }
import ./client { ack, ask, ask_on, load, with_server }
import ./fixtures { release_file, sample_file, start_after_january }

with scenarios

// ## Clients that use a socket directly

// What a client does once it has sent its last byte.
type Ending = closes_sending_side | falls_silent

// Sends text on a new connection, and returns all that arrives until the server closes it.
fn send_last(text: Str, ending: Ending) -> Text {
  socket = net.connect("127.0.0.1", 8090)
  expect Net.write(socket, text) is :sent
  if ending is :closes_sending_side { Net.shutdown(socket) }
  wait(if ending is :falls_silent { 61m } else { 1s })

  var received = List<u8>()
  loop {
    outcome = tasks.limit_waits(10s, () => Net.read(socket, edit received, 4096))
    if outcome is :closed { return received.utf8_lossy() }
    expect outcome is :ok(_)
  }
}

// Sends a request on a new connection, and reads nothing.
fn send_unread(request: Str) -> net.Conn {
  socket = net.connect("127.0.0.1", 8090)
  expect Net.write(socket, "{request}\n") is :sent
  socket
}

// Returns all that arrives until the server falls silent, closes or resets.
fn read_rest(socket: net.Conn) -> Text {
  var received = List<u8>()
  while tasks.limit_waits(10s, () => Net.read(socket, edit received, 65_536)) is :ok(_) {}

  received.utf8_lossy()
}

// ## Clients of other protocols

test "a line that isn't a command, or is too long, closes the connection" {
  with_server(() => {
    (line, code) = each(("HELLO", "unknown"), ("x".repeat(257), "long"))
    reply = write_bytes("stranger", "{line}\nLOAD 2024-02-10 jan\ncpi 2024-01 1\nEND\n", 10s)
    expect reply.bytes().starts_with("ERR {code} ") and reply.is_closed()
    expect load("2024-02-10 jan", "cpi 2024-01 2") == "OK loaded"
  })
}

test "a browser gets no reply" {
  with_server(() => {
    expect send_last("POST / HTTP/1.1\r\n\r\nRUNS\n", each(Ending.all)) == ""
  })
}

// ## Time limits, and requests that are cut short

const incomplete = "ERR incomplete every line needs its newline, and rows need their END\n"

test "a client may be silent for an hour between requests, and a minute within one" {
  with_server(() => {
    (sent, limit) = each(("RUNS", 1h), ("LOAD 2024-02-10 jan", 1m))
    _ = write_bytes("client", "{sent}\n", 1s)
    wait(limit - 5s)
    expect not write_bytes("client", "", 1s).is_closed()
    expect write_bytes("client", "", 10s).is_closed()
  })
}

test "a request that trickles in has five minutes to arrive" {
  with_server(() => {
    _ = write_bytes("client", "LOAD 2024-02-10 jan\n", 1s)
    for row in 1..=5 {
      wait(55s)
      expect not write_bytes("client", "cpi 2024-0{row} 1\n", 1s).is_closed()
    }

    reply = write_bytes("client", "", 30s)
    expect reply.bytes().utf8_lossy() == incomplete and reply.is_closed()
  })
}

test "a client that falls silent within a request is told so after a minute" {
  sent = each(sample_file.trim_end(), "RUNS", "RUNS\nRUNS", "\n  RUNS", "RUNS\nACK a 0\n")
  with_server(() => {
    _ = write_bytes("client", sent, 1s)
    wait(55s)
    expect write_bytes("client", "", 1s).bytes().is_empty()
    reply = write_bytes("client", "", 10s)
    expect reply.bytes().utf8_lossy() == incomplete and reply.is_closed()
  })
}

test "a release that's cut off before END isn't loaded" {
  with_server(() => {
    expect ask_on("loader", "LOAD 2024-02-10 jan\ncpi 2024-01 1") == ""
    scenarios.close("loader")
    expect load("2024-02-10 jan", "cpi 2024-01 2") == "OK loaded"
  })
}

test "a file without its last newline is told that its last release wasn't loaded" {
  with_server(() => {
    expect send_last(sample_file.trim_end(), each(Ending.all))
      == "OK loaded\n".repeat(3) + incomplete
    expect send_last(sample_file, :closes_sending_side)
      == "OK unchanged\n".repeat(3) + "OK loaded\n"
  })
}

// The replies don't fit in the network, so the server is still waiting to send when the file ends.
test "a long file that's cut short gets all of its other replies first" {
  set_time_limit(120s)
  with_server(() => {
    reply = send_last(release_file(10_000).trim_end(), :closes_sending_side)
    expect reply == "OK loaded\n".repeat(9_999) + incomplete
  })
}

test "an ACK or a NEXT that's cut short changes nothing, and blanks don't begin a request" {
  with_server(() => {
    ending = each(Ending.all)
    _ = send_last(sample_file, ending)
    _ = send_last("START a 2024-03-01\nACK a 0\narrivals 2024-02 1030\nEND\n", ending)
    expect send_last("ACK a 0\narrivals 2024-02 5\n", ending) == incomplete
    expect send_last("NEXT a 0", ending) == incomplete
    expect send_last("FORECASTS a 0\n\n  ", ending) == "arrivals 2024-02 1030\nOK forecasts=1\n"
    expect ask("STATUS a") == "OK step=0 date=2024-03-01 event=start forecasts=1"
  })
}

test "wherever a session is cut, each request that had begun gets one reply, and only whole ones count" {
  set_time_limit(120s)
  rows: List<Row> = [Row { series: "x", period: "2024", value: 12_000_000 }]
  actions: List<Action> = [
    :load("2024-02-10", "r", rows),
    :start("a", "2024-01-01"),
    :ack("a", 0, rows),
    :next("a", 0),
    :branch("b", "a", 0),
    :ack("b", 0, rows),
    :finish("b"),
    :remove("a"),
    :runs,
  ]
  last = each(0..actions.size)
  (gap, newline) = each(("", "\n"), (" \r\n\t ", "\r\n"))
  texts = actions.map(action => gap + "{action.request()}\n".replace("\n", newline))
  cut = each(0..texts[last].size)
  ending = each(Ending.all)

  var plain = Model.new()
  answers = actions[..last].map(action => "{plain.reply(action)}\n").join("")
  with_server(() => {
    reply = send_last(texts[..last].join("") + texts[last][..cut], ending)
    expect reply == answers + if cut > gap.size { incomplete } else { "" }
    for action in [Action.runs, actions[last]] {
      expect ask(action.request()) == plain.reply(action)
    }
  })
}

test "a shutdown gives no reply to a request that's still arriving" {
  with_server(() => {
    _ = write_bytes("client", each("RUNS", "LOAD 2024-02-10 jan\n"), 1s)
    send_sigterm()
    reply = write_bytes("client", "", 1s)
    expect reply.bytes().is_empty() and reply.is_closed()
  })
}

// ## Clients that leave

fn count_dropped(since: scenarios.Checkpoint) -> Int {
  since.log_lines().count(line => line.contains("any later requests were dropped"))
}

test "a file whose replies aren't read is logged as dropped, and can be loaded again" {
  with_server(() => {
    since = scenarios.checkpoint()
    socket = net.connect("127.0.0.1", 8090)
    expect Net.write(socket, sample_file) is :sent
    Net.close(socket)
    wait(1s)
    expect count_dropped(since) == 1

    expect send_last(sample_file, :closes_sending_side).ends_with("OK loaded\n")
    expect count_dropped(since) == 1
    _ = ask("START a 2024-03-01")
    _ = ack("a 0", "arrivals 2024-02 1030")
    _ = ask("FINISH a")
    expect ask("SCORE a").contains("arrivals final n=1 bias=-10 mae=10 rmse=10")
  })
}

test "however and whenever a client leaves, its last request is carried out or one line is logged" {
  set_time_limit(120s)
  first = each(release_file(3), "KNOWN a\n", "SCORE a\n", "REMOVE a\n", "STATUS nobody\n")
  stay = each(1ms, 15ms, 25ms, 1s)
  resets = each(false, true)
  with_server(() => {
    start_after_january()
    set_disk_fault(:slow(10ms))
    since = scenarios.checkpoint()
    socket = net.connect("127.0.0.1", 8090)
    expect Net.write(socket, "START b 2024-01-01\n{first}START last 2024-01-01\n") is :sent
    wait(stay)
    if resets { net.reset(socket) } else { Net.close(socket) }
    wait(5s)

    lines = count_dropped(since)
    expect lines == 1 or (lines == 0 and ask("STATUS last").starts_with("OK "))
  })
}

test "nothing is logged as dropped for a client that has had all of its replies" {
  with_server(() => {
    since = scenarios.checkpoint()
    _ = send_last(each("RUNS\n", "RUNS", "HELLO\n"), each(Ending.all))
    expect ask("RUNS") == "OK runs=0"
    send_sigterm()
    expect count_dropped(since) == 0
  })
}

// ## Clients that pause

fn wide_rows(count: Size, period: Str) -> Text {
  List.filled_by(count, series => "{series.zero_pad(64)} {period} 1").join("\n")
}

test "a client can pause in a long reply, and neither another client nor a shutdown waits for it" {
  with_server(() => {
    expect load("2010-01-01 wide", wide_rows(3_000, "2009")) == "OK loaded"
    socket = send_unread("START a 2020-01-01")
    wait(70s)
    expect ask("STATUS a") == "OK step=0 date=2020-01-01 event=start forecasts=0"
    lines = read_rest(socket).lines().map(line => copy line)
    expect lines.size == 3_001 and lines[3_000] == "OK step=0 date=2020-01-01 event=start"

    expect Net.write(socket, "KNOWN a\n") is :sent
    wait(1s)
    began = Clock.monotonic()
    send_sigterm()
    expect Clock.monotonic() - began <= 4s
    expect not read_rest(socket).contains("OK")
  })
}

test "every kind of long reply waits an hour for its reader, and has no OK if it's then cut off" {
  set_time_limit(120s)
  request = each(
    "START c 2020-01-01",
    "BRANCH c a 1",
    "NEXT a 0",
    "READ a 1",
    "KNOWN a",
    "FORECASTS a 0",
    "SCORE a",
    "HORIZONS a",
    "COMPARE a b",
  )
  var replies = List<Text>()
  for pause in [1s, 59m, 61m] {
    with_server(() => {
      rows = wide_rows(1_000, "2009")
      expect load("2010-01-01 wide", rows) == "OK loaded"
      for run in ["a", "b"] {
        _ = ask("START {run} 2009-01-01\nACK {run} 0\n{rows}\nEND\nNEXT {run} 0")
      }

      socket = send_unread(request)
      wait(pause)
      replies.push(read_rest(socket))
    })
  }

  expect replies[0].contains("\nOK ") and replies[1] == replies[0]
  expect replies[0].starts_with(replies[2]) and not replies[2].contains("OK")
}
