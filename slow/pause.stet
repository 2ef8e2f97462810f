// Pauses in long replies from the built server. That takes minutes, so the gate doesn't run this.
import tasks
import ../test/fixtures { days_from, load_days, max_figures, short_rows }
import ../test/harness { ask_anew, check, connect, with_server }

fn load_large_releases() {
  var client = connect()
  load_days(edit client, days_from("2010-01-01", 30), date => short_rows(max_figures, "{date}"))
}

fn check_pause() {
  var client = connect()
  client.send("START a 2020-01-01")
  _ = tasks.sleep(70s)

  ending = "OK step=0 date=2020-01-01 event=start"
  check(ask_anew("STATUS a") == ["{ending} forecasts=0"], "STATUS during the pause")
  reply = client.read_reply()
  check(reply.size == 300_001 and reply[300_000] == ending, "reading after the pause")
}

// This reply fits in the system's buffers, which keep it for only a few minutes after a close.
fn check_pause_after_last_request() {
  var client = connect()
  client.send("START b 2010-01-01")
  Net.shutdown(client.socket)
  _ = tasks.sleep(7m)
  check(client.read_reply().size == 10_001, "reading after the last request")
}

fn main() {
  with_server("pause", "2G", () => {
    load_large_releases()
    _ = tasks.all(() => check_pause(), () => check_pause_after_last_request())
  })
}
