// A connection's limits, and how a reply is written to it.
import server/listener

// A client may take a long time to fit its model, between two steps or partway through a reply.
pub const max_pause = 1h

const max_read_ahead = 64 << 20
const max_write_size = 16 << 10

pub const options: listener.Options = listener.Options {
  idle_timeout: max_pause,
  read_timeout: 1m,
  request_read_timeout: 5m,
  write_timeout: max_pause,
  shutdown_timeout: 4s,
  files_per_connection: 0,
  // This is enough for the largest release. Reading ahead takes more only while there's plenty.
  memory_per_connection: 8 << 20,
}

// Sends text at once. A client may write a whole file of requests before it reads any reply, so
// this goes on reading while it waits, or each side would wait for the other.
pub fn send(edit connection: listener.Connection, text: Str) {
  // The listener would split a long text anywhere, and ERR memory could then follow half a row.
  var rest = text.bytes
  while not rest.is_empty() {
    end = rest.first_items(max_write_size).find_last('\n')
      else panic("a reply is made of short lines")
    connection.send_while_reading(rest[..end + 1], max_read_ahead)
    rest = rest[end + 1..]
  }
}
