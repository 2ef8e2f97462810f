// A branch has exactly its parent's history up to the branching point.
import server/scenarios
import ./client { ack, ask, ask_at_once, load, step, with_server }
import ./fixtures { february, start_after_january }

with scenarios

test "a branch shares its parent's history up to a step, and knows nothing of what came after" {
  with_server(() => {
    start_after_january()
    expect step("a 0", "arrivals 2024-02 980") == february
    known = ask("KNOWN a")
    _ = step("a 1", "arrivals 2024-03 1111")
    _ = step("a 2")
    expect load("2024-02-20 late", "gdp 2023 77") == "OK loaded"

    expect ask("BRANCH b a 1") == known
    for number in 0..=1 { expect ask("READ b {number}") == ask("READ a {number}") }
    expect ask("READ b 2") == "ERR ahead"
    expect ask("FORECASTS b 0") == "arrivals 2024-02 980\nOK forecasts=1"
    expect ack("b 0", "arrivals 2024-02 1000") == "ERR locked"
    expect ask("NEXT b 1") == "ERR unacknowledged"
    expect ask("HISTORY b") == """
      step=0 date=2024-03-01 event=start forecasts=1
      step=1 date=2024-03-10 event=release:feb forecasts=0
      OK steps=2
      """

    _ = step("b 1", "arrivals 2024-03 2222")
    expect ask("FORECASTS a 1") == "arrivals 2024-03 1111\nOK forecasts=1"
    expect ask("FORECASTS b 1") == "arrivals 2024-03 2222\nOK forecasts=1"
    expect ask("RUNS") == """
      run=a step=3 date=2024-04-10 event=release:mar forecasts=0
      run=b step=2 date=2024-03-10 event=release:prices forecasts=0 parent=a:1
      OK runs=2
      """
  })
}

test "a branch needs a new name, and a step that its parent has reached" {
  with_server(() => {
    start_after_january()
    expect ask("BRANCH a a 0") == "ERR exists"
    expect ask("BRANCH b b 0") == "ERR missing"
    expect ask("BRANCH b a 1") == "ERR ahead"
  })
}

test "when two clients take the same name at once, one gets it" {
  with_server(() => {
    start_after_january()
    answers = ask_at_once(["BRANCH b a 0", "START b 2024-03-01"])
    expect answers.sorted() == ["ERR exists", ask("KNOWN a")]
  })
}
