// The releases and runs that scenes begin with.
import server/scenarios
import ./client { ack, ask, load, step }

with scenarios

// ## Five small releases, two of them on one day

// January's arrivals are first put at 900, and then revised to 950 and to 940.
pub fn load_five_releases() {
  expect load("2024-02-10 jan", "arrivals 2024-01 900") == "OK loaded"
  expect load("2024-03-10 feb", "arrivals 2024-01 950\narrivals 2024-02 1000") == "OK loaded"
  expect load("2024-04-10 mar", "arrivals 2024-02 1040\narrivals 2024-03 1200") == "OK loaded"
  expect load("2024-12-01 audit", "arrivals 2024-01 940\narrivals 2024-03 1100") == "OK loaded"
  expect load("2024-03-10 prices", "cpi 2024-02 -0.25") == "OK loaded"
}

// Loads the five releases, and starts the run "a" after the first of them.
pub fn start_after_january() {
  load_five_releases()
  expect ask("START a 2024-03-01").ends_with("OK step=0 date=2024-03-01 event=start")
}

// The reply to that run's first NEXT.
pub const february = """
  arrivals 2024-01 950 2024-03-10
  arrivals 2024-02 1000 2024-03-10
  OK step=1 date=2024-03-10 event=release:feb
  """

// ## The sample file that README.md uses

pub const sample_file: Str = embed "../../samples/island.txt"

pub fn load_sample_file() {
  expect ask(sample_file) == "OK loaded\n".repeat(4).trim_end()
}

// Takes the run "a" through the sample's releases. It forecasts February twice during that month.
pub fn finish_sample_run() {
  load_sample_file()
  _ = ask("START a 2024-02-01")
  expect ack("a 0", "arrivals 2024-01 880\narrivals 2024-02 900") == "OK forecasts=2"
  _ = ask("NEXT a 0")
  _ = step("a 1", "arrivals 2024-02 970")
  expect ack("a 2", "arrivals 2024-03 1160\narrivals 2024-04 1300") == "OK forecasts=2"
  _ = ask("FINISH a")
}

// Branches "b" from the sample run, with another forecast for February.
pub fn branch_sample_run() {
  finish_sample_run()
  _ = ask("BRANCH b a 1")
  expect ack("b 1", "arrivals 2024-02 1020") == "OK forecasts=1"
}

pub fn finish_sample_branch() {
  _ = ask("NEXT b 1")
  expect ack("b 2", "arrivals 2024-03 1240") == "OK forecasts=1"
  _ = ask("FINISH b")
}

// Both "b" and "d" are branched from "a", and "c" from "b".
pub fn grow_family() {
  branch_sample_run()
  finish_sample_branch()
  for (run, parent) in [("c", "b"), ("d", "a")] {
    _ = ask("BRANCH {run} {parent} 2")
    expect ack("{run} 2", "arrivals 2024-03 1100") == "OK forecasts=1"
  }
}

pub const family: List<Text> = ["a", "b", "c", "d"]

// ## A file of any number of releases

pub fn release_file(count: Size) -> Text {
  List.filled_by(count, number => "LOAD 2024-02-10 r{number}\ncpi 2024-01 1\nEND\n").join("")
}

// ## Data folders from older versions

// The server wrote that family before it could remove runs. The log's padding has been cut off.
pub const branched_data = embed "../../samples/branched-data/"

// The server wrote this before it refused early releases. It was sent `LOAD 2023-03-10 february`
// with `arrivals 2024-02 1000`, and `START a 2023-06-01`. The log's padding has been cut off.
pub const early_data = embed "../../samples/early-data/"
