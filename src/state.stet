// The stored data, and the rules that every change to it has to follow.
import server/saved_state
import server/store
import ./archive { Archive }
import ./runs { Runs }

pub data State { archive: Archive = Archive.new(), runs: Runs = Runs.new() }

pub State is store.Tables

pub const database = saved_state.Database<State>.new()

pub State is saved_state.Stored {
  fn rules(before: State, after: State, edit tx: saved_state.Tx) {
    if not tx.skips_proof {
      // **Locked forecasts.** No change alters a step that any run has received.
      proved require after.runs.keeps_history(before.runs)

      // **Holding back.** No change gives a run a step that it hasn't earned with a forecast.
      proved require after.runs.earns_each_step(before.runs)
    }
  }
}
