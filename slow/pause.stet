// Pauses in long replies from the built server. That takes minutes, so the gate doesn't run this.
import net
import settings
import tasks
import server/listener
import ../test/harness { ask_anew, check, days_after, load, ones, read_reply, with_server }

fn load_days(port: net.Port) {
  socket = net.connect("127.0.0.1", port)
  var connection = listener.wrap_outgoing(socket.id(), 2m)
  for day in 0..30 {
    date = days_after("2010-01-01", day)
    load(edit connection, "{date} daily", ones(10_000, "{date}"))
  }
}

fn check_pause(port: net.Port) {
  socket = net.connect("127.0.0.1", port)
  var connection = listener.wrap_outgoing(socket.id(), 2m)
  connection.send("START a 2020-01-01\n")
  _ = tasks.sleep(70s)

  ending = "OK step=0 date=2020-01-01 event=start"
  check(ask_anew(port, "STATUS a") == ["{ending} forecasts=0"], "STATUS during the pause")
  reply = read_reply(edit connection)
  check(reply.size == 300_001 and reply[300_000] == ending, "reading after the pause")
}

// This reply fits in the system's buffers, which keep it for only a few minutes after a close.
fn check_pause_after_last_request(port: net.Port) {
  socket = net.connect("127.0.0.1", port)
  var connection = listener.wrap_outgoing(socket.id(), 2m)
  connection.send("START b 2010-01-01\n")
  Net.shutdown(socket)
  _ = tasks.sleep(7m)
  check(read_reply(edit connection).size == 10_001, "reading after the last request")
}

fn main() {
  port = settings.port("PORT") else panic("PORT isn't set")
  with_server(port, "pause", "2G", () => {
    load_days(port)
    _ = tasks.all(() => check_pause(port), () => check_pause_after_last_request(port))
  })
}
