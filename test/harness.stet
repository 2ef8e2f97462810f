// Runs the built server for a script, and talks to it. The test runner starts a script in an empty
// folder, with the program's path in PROGRAM and a free port in PORT.
import exec
import net
import settings
import server/listener

pub fn check(condition: Bool, what: Str) {
  if condition { return }
  Console.print("failed: {what}")
  panic("a check failed")
}

fn server_port() -> net.Port { settings.port("PORT") else panic("PORT isn't set") }

// One connection to the server, which closes when it's dropped.
pub type Client { pub readonly socket: net.Conn, connection: listener.Connection }

pub fn connect() -> Client {
  socket = net.connect("127.0.0.1", server_port())
  connection = listener.wrap_outgoing(socket.id(), 2m)
  Client { socket, connection }
}

// Sends a request, and doesn't wait for its reply.
pub fn Client.send(edit self, request: Str) { @connection.send("{request}\n") }

pub fn Client.read_line(edit self) -> Text { @connection.read_line(1_000).utf8_lossy() }

// Returns the lines of the reply, of which the last begins with OK or ERR.
pub fn Client.read_reply(edit self) -> List<Text> {
  var lines = List<Text>()
  loop {
    line = @read_line()
    lines.push(line)
    if line.starts_with("OK") or line.starts_with("ERR") { return lines }
  }
}

pub fn Client.ask(edit self, request: Str) -> List<Text> {
  @send(request)
  @read_reply()
}

// Asks on a new connection.
pub fn ask_anew(request: Str) -> List<Text> {
  var client = connect()
  client.ask(request)
}

// Asks ten times, checks how each reply ends, and returns the shortest time.
pub fn Client.best_time(edit self, request: Str, ending: Str) -> Duration {
  var best: Duration = forever
  for _ in 0..10 {
    began = Clock.monotonic()
    reply = @ask(request)
    best = min(best, Clock.monotonic() - began)
    check(reply[reply.size - 1].ends_with(ending), request)
  }

  best
}

// Runs the checks beside a server with this data folder and this STET_MEMORY, and then stops it.
pub fn with_server<E>(folder: Str, memory: Setting, checks: fn() fails E) {
  program = Env.get("PROGRAM") else panic("PROGRAM isn't set")
  command = exec.any_program(program, ["--port", "{server_port()}", "--data", folder])
  limit = exec.EnvVar { name: "STET_MEMORY", value: memory }
  options = exec.Start { output: :pipe, error: :inherit, settings: [limit] }
  :started(server) = exec.start(command, options) else panic("the server didn't start")
  if Exec.stream(server, :output)?.next() is none { panic("the server didn't start") }

  checks()
  check(exec.stop(server, :term, 10s) is :exited(0), "stopping")
}
