// Removes runs in a task of the server's own. Once memory is full, a connection's task may use less
// than it takes to read a deep branch, and a removal has to work just then. The limits on a run
// keep each job to about a megabyte, and they're done one at a time.
import error
import tasks
import server/mailbox
import server/rules
import server/saved_state
import ./archive { Archive }
import ./figures { Name }
import ./rejection { Rejection }
import ./runs { Runs }
import ./state { database }

pub type Job = remove(Name) | sweep
pub type JobResult = saved | rejected(Rejection) | unsaved(error.Error)

pub shared port Jobs = mailbox.Mailbox<Job, JobResult>

// This has to run beside the listener. Under that, or in `tasks.isolated`, it would be limited just
// as a connection is.
pub fn serve() { mailbox.serve(Jobs, job => carry_out(job)) }

pub fn remove(run: Name) {
  claim before ask(job) { job == :remove(run) }
  claim if succeeds { ask returned _ }

  ask(:remove(run))
}

// Frees the room that removed runs still take, a batch at a time. They're gone even if this is cut
// short, and then the next removal or the next start finishes the job.
pub fn sweep() {
  claim before ask(job) { job is :sweep }

  while database.state().runs.has_leftovers() {
    ask(:sweep) catch failure {
      return Log.line("can't free a removed run's room yet: {failure}")
    }
  }
}

fn ask(job: Job) {
  claim before mailbox.call<Job, JobResult>(_, sent, _) { sent == job }
  claim if succeeds { mailbox.call<Job, JobResult>(_, _, _) returned :saved }

  match mailbox.call(Jobs, job) {
    :saved => {}
    :rejected(reason) => fail reason
    :unsaved(failure) => fail failure
  }
}

fn carry_out(job: Job) -> JobResult {
  // Only the run that was named is removed, and that's confirmed only once it has been saved.
  claim before Runs.remove(_, run) { job == :remove(run) }
  claim if result is :saved and job is :remove(_) {
    Runs.remove returned _ and saved_state.Database.change returned _
  }

  // It makes no other kind of change.
  claim not (Archive.load called or Runs.start called or Runs.branch called)
  claim not (Runs.acknowledge called or Runs.advance called or Runs.finish called)

  save(job) catch e {
    return match e {
      Rejection(reason) => :rejected(reason)
      error.Error(failure) => :unsaved(failure)
    }
  }

  :saved
}

fn save(job: Job) {
  database.change(rules.no_caller(), (state, tx) => {
    tx.allow_when_full()
    match job {
      :remove(run) => state.runs.remove(run)
      :sweep => state.runs.sweep()
    }
  })
}
