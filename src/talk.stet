// Handles one connection: it reads each request, has it carried out, and reports any failure.
import error
import net
import runtime
import tasks
import server/listener
import ./commands
import ./protocol
import ./rejection { Early, Rejection }
import ./replies

// A client may take a long time to fit its model, between two steps or partway through a reply.
const max_pause = 1h

pub const options: listener.Options = listener.Options {
  idle_timeout: max_pause,
  read_timeout: 1m,
  request_read_timeout: 5m,
  write_timeout: max_pause,
  shutdown_timeout: 4s,
  files_per_connection: 0,
  // This is enough for the largest release. Reading ahead takes more only while there's plenty.
  memory_per_connection: 8 << 20,
}

pub fn handle_connection(edit connection: listener.Connection) {
  // No reply is held back, or written in a way that waits for the client without reading from it.
  claim never uses listener.Connection.send except [listener.Connection.send_while_reading]

  loop {
    connection.mark_idle()  // A shutdown doesn't wait for a connection that is between requests.
    handle_request(edit connection) catch e {
      match e {
        // The client may be speaking another protocol, so its later lines mustn't run as commands.
        Rejection(:unknown) => return send_last(edit connection, replies.rejected(:unknown))
        Rejection(:incomplete) => return send_last(edit connection, replies.rejected(:incomplete))
        Rejection(:memory) => return send_last(edit connection, replies.rejected(:memory))
        Rejection(reason) => commands.send(edit connection, replies.rejected(reason))
        Early { figure } => commands.send(edit connection, replies.early(figure))
        listener.EndReason(reason) => fail reason
        error.Error(failure) => {
          // Requests that were sent behind this one may rely on it, so they aren't run.
          Log.line("can't save a change: {failure}")
          return send_last(edit connection, replies.unsaved(failure))
        }
      }
    }
  }
}

fn send_last(edit connection: listener.Connection, line: Str) {
  wait_for_reader(connection.socket)
  commands.send(edit connection, line)
}

fn handle_request(edit connection: listener.Connection) {
  line = read_line(edit connection, is_first: true)
  if line.is_blank() { return }
  rows = if protocol.max_rows(line) is some(limit) { read_rows(edit connection, limit) } else { [] }

  commands.respond(edit connection, protocol.parse(line, rows))
}

// Reads one of a request's lines. If the client closes or runs out of time once the request has
// begun, it's rejected as incomplete.
fn read_line(edit connection: listener.Connection, is_first: Bool) -> Text {
  connection.read_line(protocol.max_line_size).utf8_lossy() catch reason {
    if reason is not :closed | :idle | :full { fail reason }
    if is_first and connection.buffered().utf8_lossy().is_blank() { fail reason }
    if reason is not :full { fail Rejection.incomplete }
    if is_memory_short() { fail Rejection.memory }
    fail reason
  }
}

// The listener ends a slow request as `full` for lack of either connections or memory. It doesn't
// say which, but it can only be memory once that's over half full.
fn is_memory_short() -> Bool {
  limit = runtime.read(:memory_limit) else return false
  runtime.read(:memory) is some(used) and used > limit / 2
}

fn read_rows(edit connection: listener.Connection, limit: Size) -> List<Text> {
  var rows = List<Text>()
  loop {
    row = read_line(edit connection, is_first: false)
    if row.trim() == "END" { return rows }
    if rows.size == limit { fail listener.EndReason.too_long }
    rows.push(row)
  }
}

// The listener calls this whenever a connection ends, unless handle_connection returned normally.
pub fn send_goodbye(socket: net.Conn, reason: listener.EndReason) {
  // A client is told of a lack of memory just when that's what stopped its request.
  claim (replies.rejected(:memory) called) == (reason is :stopped(:memory))

  match reason {
    :stopped(:memory) => {
      write_last(socket, replies.rejected(:memory))
      close_gently(socket)
    }
    :full => write_last(socket, replies.rejected(:full))
    :too_long => write_last(socket, replies.rejected(:long))
    // Even between requests, a reset may have discarded some that the client had sent.
    :aborted => log_dropped()
    :closed => wait_for_reader(socket)
    :draining | :idle | :stopped(_) => {}
  }
}

// The listener's deadline for a goodbye is a few seconds at most, so each part here sets its own.
fn write_last(socket: net.Conn, line: Str) {
  wait_for_reader(socket)
  if tasks.uncanceled(1s, () => Net.write(socket, line)) is not :sent { log_dropped() }
}

fn log_dropped() {
  Log.line("a connection broke before a reply could be sent, so any later requests were dropped")
}

// The listener resets a connection that was stopped, and a client that's still sending would see
// only that.
fn close_gently(socket: net.Conn) {
  Net.shutdown(socket)
  while not listener.is_draining() and discard_input(socket, options.close_wait) {}

  Net.close(socket)
}

// Waits until the client has taken the replies that were written, since the system keeps them for
// only a few minutes once the connection is closed. Whatever the client sends meanwhile is
// discarded.
fn wait_for_reader(socket: net.Conn) {
  tasks.uncanceled(max_pause, () => {
    while Net.unacked_bytes(socket) > 0
        and Net.peek(socket) is not :broken
        and not listener.is_draining() {
      if not discard_input(socket, 10ms) and tasks.sleep(40ms) is not :woke { return }
    }
  })
}

// Returns false if there was none within that time.
fn discard_input(socket: net.Conn, patience: Duration) -> Bool {
  var input = List<u8>()
  tasks.limit_waits(patience, () => Net.read(socket, edit input, 4_096)) is :ok(_)
}
