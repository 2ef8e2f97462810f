// Helpers for the scripts that run the built server. The test runner starts a script in an empty
// folder, with the program's path in PROGRAM and a free port in PORT.
import exec
import net
import settings
import time
import server/listener

pub fn check(condition: Bool, what: Str) {
  if condition { return }
  Console.print("failed: {what}")
  panic("a check failed")
}

fn server_port() -> net.Port { settings.port("PORT") else panic("PORT isn't set") }

// One connection to the server, which closes when it's dropped.
pub type Client { pub readonly socket: net.Conn, connection: listener.Connection }

pub fn connect() -> Client {
  socket = net.connect("127.0.0.1", server_port())
  connection = listener.wrap_outgoing(socket.id(), 2m)
  Client { socket, connection }
}

// Sends a request, and doesn't wait for its reply.
pub fn Client.send(edit self, request: Str) { @connection.send("{request}\n") }

pub fn Client.read_line(edit self) -> Text { @connection.read_line(1_000).utf8_lossy() }

// Returns the lines of the reply, of which the last begins with OK or ERR.
pub fn Client.read_reply(edit self) -> List<Text> {
  var lines = List<Text>()
  loop {
    line = @read_line()
    lines.push(line)
    if line.starts_with("OK") or line.starts_with("ERR") { return lines }
  }
}

pub fn Client.ask(edit self, request: Str) -> List<Text> {
  @send(request)
  @read_reply()
}

// Asks on a new connection.
pub fn ask_anew(request: Str) -> List<Text> {
  var client = connect()
  client.ask(request)
}

pub fn ones(count: Size, period: Str) -> List<Text> {
  List.filled_by(count, series => "s{series} {period} 1")
}

// Rows for as many series, each with a name of the greatest length.
pub fn rows(count: Size, period: Int, value: Str) -> Text {
  List.filled_by(count, index => "{index.zero_pad(64)} {period} {value}\n").join("") + "END"
}

pub fn days_after(date: Str, count: Int) -> time.Date {
  first = time.Date.parse(date) else panic("that isn't a date")
  time.Date.from_day_number(first.day_number() + count)
}

pub fn Client.load(edit self, title: Str, figures: [Text]) {
  check(@ask("LOAD {title}\n{figures.join("\n")}\nEND") == ["OK loaded"], title)
}

// Starts runs with 1,000 forecasts each until a write is refused, and returns their names.
pub fn fill_memory(prefix: Str = "filler") -> List<Text> {
  var client = connect(), runs = List<Text>()
  forecasts = ones(1_000, "2030").join("\n")
  loop {
    run = "{prefix}-{runs.size}"
    var reply = client.ask("START {run} 1990-01-01")
    if reply[0].starts_with("OK ") {
      reply = client.ask("ACK {run} 0\n{forecasts}\nEND")
      runs.push(run)
    }

    if reply[0].starts_with("OK ") { continue }
    check(reply[0].starts_with("ERR unsaved "), reply[0])
    return runs
  }
}

pub fn remove_all(runs: [Text]) {
  var client = connect()
  for run in runs {
    check(client.ask("REMOVE {run}") == ["OK removed"], "REMOVE {run}")
  }
}

pub fn Client.best_time(edit self, request: Str, ending: Str) -> Duration {
  var best: Duration = forever
  for _ in 0..10 {
    began = Clock.monotonic()
    reply = @ask(request)
    best = min(best, Clock.monotonic() - began)
    check(reply[reply.size - 1].ends_with(ending), request)
  }

  best
}

pub fn with_server<E>(folder: Str, memory: Setting, checks: fn() fails E) {
  program = Env.get("PROGRAM") else panic("PROGRAM isn't set")
  command = exec.any_program(program, ["--port", "{server_port()}", "--data", folder])
  limit = exec.EnvVar { name: "STET_MEMORY", value: memory }
  options = exec.Start { output: :pipe, error: :inherit, settings: [limit] }
  :started(server) = exec.start(command, options) else panic("the server didn't start")
  if Exec.stream(server, :output)?.next() is none { panic("the server didn't start") }

  checks()
  check(exec.stop(server, :term, 10s) is :exited(0), "stopping")
}
