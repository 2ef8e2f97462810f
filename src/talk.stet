// Handles one connection: it reads each request, has it carried out, and reports any failure.
import error
import server/listener
import ./commands
import ./endings
import ./protocol
import ./rejection { Early, Rejection }
import ./replies
import ./wire

pub fn handle_connection(edit connection: listener.Connection) {
  // No reply is held back, or written in a way that waits for the client without reading from it.
  claim never uses listener.Connection.send except [listener.Connection.send_while_reading]

  loop {
    connection.mark_idle()  // A shutdown doesn't wait for a connection that is between requests.
    handle_request(edit connection) catch e {
      match e {
        Rejection(reason) if reason.closes => return endings.close_with(edit connection, reason)
        Rejection(reason) => wire.send(edit connection, replies.rejected(reason))
        Early { figure } => wire.send(edit connection, replies.early(figure))
        listener.EndReason(reason) => fail reason
      }
    }
  }
}

fn handle_request(edit connection: listener.Connection) {
  line = read_line(edit connection, is_first: true)
  if line.is_blank() { return }
  rows = if protocol.max_rows(line) is some(limit) { read_rows(edit connection, limit) } else { [] }

  commands.respond(edit connection, protocol.parse(line, rows)) catch error.Error(failure) {
    Log.line("can't save a change: {failure}")
    fail if failure.had_no_effect() { Rejection.unsaved } else { Rejection.unsure }
  }
}

// Reads one of a request's lines. A failed read is only refused if the request had begun.
fn read_line(edit connection: listener.Connection, is_first: Bool) -> Text {
  connection.read_line(protocol.max_line_size).utf8_lossy() catch reason {
    refusal = endings.refusal_for(reason) else fail reason
    if is_first and connection.buffered().utf8_lossy().is_blank() { fail reason }
    fail refusal
  }
}

fn read_rows(edit connection: listener.Connection, limit: Size) -> List<Text> {
  var rows = List<Text>()
  loop {
    row = read_line(edit connection, is_first: false)
    if row.trim() == "END" { return rows }
    if rows.size == limit { fail listener.EndReason.too_long }
    rows.push(row)
  }
}
