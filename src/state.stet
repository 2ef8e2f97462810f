// The stored data, and the rules that every change to it has to follow.
import server/saved_state
import server/store
import ./archive { Archive }
import ./runs { Runs }

pub data State { archive: Archive = Archive.new(), runs: Runs = Runs.new() }

pub State is store.Tables

pub const database = saved_state.Database<State>.new()

pub State is saved_state.Stored {
  fn rules(before: State, after: State, edit tx: saved_state.Tx) {
    is_kept = tx.keeps_rule(
      "a release is never changed or removed",
      after.archive.only_adds_to(before.archive),
    )
    proved require is_kept

    if not tx.skips_proof {
      // Runs share only their first steps, and none has a step that's waiting to be deleted.
      spec was_forest = before.runs.is_forest()
      proved require if was_forest { after.runs.is_forest() }

      // **Locked forecasts.** No change alters a step that any run has received, except to remove
      // that very run.
      proved require if was_forest { after.runs.keeps_history(before.runs) }

      // **Holding back.** No change gives a run a step that it hasn't earned with a forecast.
      proved require after.runs.earns_each_step(before.runs)

      // **A fixed past.** No change alters the figures of a step that any run has received, not
      // even loading a release with an earlier date.
      spec did_fit = before.runs.fits(before.archive)
      proved require if did_fit { before.runs.sees_no_change(before.archive, after.archive) }
      proved require if did_fit { after.runs.fits(after.archive) }

      // A run's date never goes back, so a step that's read again isn't ahead of the run. Nor does
      // a run lose a release that it had.
      proved require if was_forest and did_fit and before.runs.is_valid() { after.runs.is_valid() }

      // No figure is stored apart from a release, where it would be scored but never sent.
      proved require if before.archive.is_valid() { after.archive.is_valid() }

      // No figure is added to a release once it's loaded.
      proved require if before.archive.is_valid() { after.archive.keeps_releases(before.archive) }

      // **Nothing early.** No change stores a figure under a date before its period begins.
      proved require after.archive.adds_nothing_early(before.archive)
    }
  }
}
