// Loading releases, and which ones are refused.
import server/scenarios { set_disk_fault, write_bytes }
import ./client { ask, load, restart, with_server }
import ./fixtures { release_file }

with scenarios

// ## Sending a release again

test "a release can be sent again, even after a power failure, but not with other figures" {
  with_server(() => {
    expect load("2024-02-10 jan", "cpi 2024-01 101.5\narrivals 2024-01 900") == "OK loaded"
    restart()
    expect load("2024-02-10 jan", "arrivals 2024-01 900\ncpi 2024-01 101.50") == "OK unchanged"
    expect load("2024-02-10 jan", "arrivals 2024-01 901\ncpi 2024-01 101.5") == "ERR conflict"
    expect load("2024-02-10 jan", "arrivals 2024-01 900") == "ERR conflict"
    expect load("2024-02-11 jan", "arrivals 2024-01 901") == "OK loaded"
  })
}

// It's compared with the stored one row by row, so the store has to sort names as the parser does.
test "a release can be sent again when its names and periods begin with each other" {
  names = ["a", "a-", "a.", "a0", "a_", "aa", "a".repeat(64)]
  periods = ["2024", "2024-01", "2024-01-01", "2024-Q1", "2024-W01"]
  rows = names.flat_map(name => periods.map(period => "{name} {period} 1"))
  with_server(() => {
    expect load("2025-02-10 all", rows.join("\n")) == "OK loaded"
    expect load("2025-02-10 all", rows.reversed().join("\n")) == "OK unchanged"
  })
}

// ## Mistakes

test "a release with a mistake is rejected whole, and the connection carries on" {
  with_server(() => {
    good = "cpi 2024-01 1"
    expect load("2024-02-30 jan", good) == "ERR bad_date"
    expect load("2024-02-10 Jan", good) == "ERR bad_name"
    expect load("2024-02-10", good) == "ERR arguments"
    expect load("2024-02-10 jan", "{good}\ncpi 2024-02") == "ERR arguments"
    expect load("2024-02-10 jan", "{good}\ncpi 2024-2 1") == "ERR bad_period"
    for value in ["x", "NaN", "1,000", "0.0000001", "1000000000000.000001", "-1e13", "1e999"] {
      expect load("2024-02-10 jan", "{good}\ncpi 2024-02 {value}") == "ERR bad_value"
    }

    expect load("2024-02-10 jan", "{good}\ngdp 2023 5\ncpi 2024-01 2") == "ERR duplicate"
    expect ask("LOAD 2024-02-10 jan\nEND") == "ERR empty"
    expect ask("\r\nLOAD  2024-02-10 jan\r\n{good}\r\nEND\r") == "OK loaded"
  })
}

// ## Early figures

test "a release with a mistyped year is refused whole, and the connection carries on" {
  rows = "cpi 2023-02 99\narrivals 2024-02 1000"
  with_server(() => {
    reply = write_bytes("client", "LOAD 2023-03-10 february\n{rows}\nEND\n", 10s)
    expect reply.bytes().utf8_lossy().starts_with("ERR early ") and not reply.is_closed()
    expect reply.bytes().contains("arrivals 2024-02") and not reply.bytes().contains("cpi")
    expect ask("START a 2023-06-01") == "OK step=0 date=2023-06-01 event=start"
    expect load("2024-03-10 february", rows) == "OK loaded"
    expect load("2023-03-10 february", "{rows}\ncpi 2023-02 99") == "ERR duplicate"
  })
}

test "the early row that's named is the first in order of series and period" {
  rows = "gdp 2025 1\ncpi 2024-Q2 1\ncpi 2024-04 1\narrivals 2024-02 1"
  with_server(() => {
    expect write_bytes("client", "LOAD 2024-03-10 x\n{rows}\nEND\n", 10s).bytes().utf8_lossy()
      == "ERR early a period begins after the release's date: cpi 2024-04\n"
  })
}

test "a period may begin on its release's date, and not the day after" {
  (period, eve, first_day) = each(
    ("2024", "2023-12-31", "2024-01-01"),
    ("2025", "2024-12-31", "2025-01-01"),
    ("2024-Q2", "2024-03-31", "2024-04-01"),
    ("2024-04", "2024-03-31", "2024-04-01"),
    ("2024-W14", "2024-03-31", "2024-04-01"),
    ("2024-04-01", "2024-03-31", "2024-04-01"),
    ("2025-W01", "2024-12-29", "2024-12-30"),
    ("2021-W01", "2021-01-03", "2021-01-04"),
    ("2023-W53", "2023-12-31", "2024-01-01"),
  )
  with_server(() => {
    expect load("{eve} flash", "cpi {period} 1") == "ERR early"
    expect load("{first_day} flash", "cpi {period} 1") == "OK loaded"
  })
}

test "a release may have figures for periods that haven't ended" {
  rows = "cpi 2024 1\ncpi 2024-Q2 1\ncpi 2024-04 1\ncpi 2024-W14 1\ncpi 2024-04-01 1"
  with_server(() => { expect load("2024-04-01 flash", rows) == "OK loaded" })
}

test "a mistake in any row, or a conflict, is reported ahead of an early figure" {
  early = "arrivals 2024-02 1000"
  with_server(() => {
    expect load("2023-03-10 feb", "{early}\ncpi 2023-02") == "ERR arguments"
    expect load("2023-03-10 feb", "{early}\nCPI 2023-02 1") == "ERR bad_name"
    expect load("2023-03-10 feb", "{early}\ncpi 2023-2 1") == "ERR bad_period"
    expect load("2023-03-10 feb", "{early}\ncpi 2023-02 x") == "ERR bad_value"
    expect load("2023-03-10 feb", "cpi 2023-02 1") == "OK loaded"
    expect load("2023-03-10 feb", early) == "ERR conflict"
  })
}

// ## Files of releases

// The simulated network holds 64 KB each way.
test "a long file of releases can be sent before any reply is read" {
  set_time_limit(120s)
  with_server(() => {
    reply = write_bytes("loader", release_file(20_000), 2m)
    expect reply.bytes().utf8_lossy().count("OK loaded\n") == 20_000
  })
}

test "each release in a file is confirmed once it's saved, without waiting for those behind it" {
  with_server(() => {
    set_disk_fault(:slow(1s))
    expect write_bytes("loader", release_file(10), 5s).bytes().utf8_lossy() == "OK loaded\n"
  })
}
