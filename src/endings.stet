// How a connection ends, and what its client is told. There are two routes, and on both the server
// waits for the client to take its earlier replies before it sends a last line.
//
// 1. The connection's own task refuses a request with a code that `closes` in rejection.stet. It
//    calls `close_with`, and returns.
// 2. The task fails with one of the listener's reasons, or the listener stops it or never starts
//    it. Only the socket is left, and the listener passes that to `send_goodbye`. `long` goes this
//    way, and so does `full` when it's the connection that there's no room for.
//
// `memory` can take either. If the listener gives up on a read for lack of memory, the task is
// still there to refuse the request. If the task itself uses too much, it's stopped on the spot.
import net
import runtime
import tasks
import server/listener
import ./rejection { Rejection }
import ./replies
import ./wire

// ## From the connection's task

pub fn close_with(edit connection: listener.Connection, reason: Rejection) {
  wait_for_reader(connection.socket)
  wire.send(edit connection, replies.rejected(reason))
}

// Returns the refusal for a request that had begun when a read failed, or none if the reason is
// left to `send_goodbye`.
pub fn refusal_for(reason: listener.EndReason) -> Rejection? {
  match reason {
    :closed | :idle => :incomplete
    :full if is_memory_short() => :memory
    :full | :too_long | :aborted | :draining | :stopped(_) => none
  }
}

// The listener ends a slow request as `full` for lack of either connections or memory. It doesn't
// say which, but it can only be memory once that's over half full.
fn is_memory_short() -> Bool {
  limit = runtime.read(:memory_limit) else return false
  runtime.read(:memory) is some(used) and used > limit / 2
}

// ## From the listener

// The listener calls this whenever a connection ends, unless handle_connection returned normally.
pub fn send_goodbye(socket: net.Conn, reason: listener.EndReason) {
  // A client is told of a lack of memory just when that's what stopped its request.
  claim (replies.rejected(:memory) called) == (reason is :stopped(:memory))

  match reason {
    :stopped(:memory) => {
      write_goodbye(socket, replies.rejected(:memory))
      close_gently(socket)
    }
    :full => write_goodbye(socket, replies.rejected(:full))
    :too_long => write_goodbye(socket, replies.rejected(:long))
    // Even between requests, a reset may have discarded some that the client had sent.
    :aborted => log_dropped()
    :closed => wait_for_reader(socket)
    :draining | :idle | :stopped(_) => {}
  }
}

// The listener's deadline for a goodbye is a few seconds at most, so each part here sets its own.
fn write_goodbye(socket: net.Conn, line: Str) {
  wait_for_reader(socket)
  if tasks.uncanceled(1s, () => Net.write(socket, line)) is not :sent { log_dropped() }
}

fn log_dropped() {
  Log.line("a connection broke before a reply could be sent, so any later requests were dropped")
}

// The listener resets a connection that was stopped, and a client that's still sending would see
// only that.
fn close_gently(socket: net.Conn) {
  Net.shutdown(socket)
  while not listener.is_draining() and discard_input(socket, wire.options.close_wait) {}

  Net.close(socket)
}

// ## On both routes

// Waits until the client has taken the replies that were written, since the system keeps them for
// only a few minutes once the connection is closed. Whatever the client sends meanwhile is
// discarded.
fn wait_for_reader(socket: net.Conn) {
  tasks.uncanceled(wire.max_pause, () => {
    while Net.unacked_bytes(socket) > 0
        and Net.peek(socket) is not :broken
        and not listener.is_draining() {
      if not discard_input(socket, 10ms) and tasks.sleep(40ms) is not :woke { return }
    }
  })
}

// Returns false if there was none within that time.
fn discard_input(socket: net.Conn, patience: Duration) -> Bool {
  var input = List<u8>()
  tasks.limit_waits(patience, () => Net.read(socket, edit input, 4_096)) is :ok(_)
}
