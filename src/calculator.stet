// Works sheets out in the background, so that a huge one can always be edited, undone or left.
import cores
import tasks
import ./results { Results }
import ./sheet { Sheet }

// A sheet that's too large for the machine is `stopped`, with the reason.
pub type Outcome = finished(Frozen<Results>) | stopped(reason: Text)

// It's woken when a sheet is asked for, and when one is done.
pub const changed = tasks.Notify.new()

shared port Jobs = Desk { ask, pending, finish, outcome_for }

type Desk { wanted: Frozen<Sheet>? = none, done: (Frozen<Sheet>, Outcome)? = none }

default Jobs = Desk {}

// Returns false if that sheet had already been asked for.
fn Desk.ask(edit self, job: Frozen<Sheet>) -> Bool {
  if @wanted == job { return false }
  @wanted = job
  changed.wake_all()
  true
}

fn Desk.pending(self) -> Frozen<Sheet>? {
  job = try @wanted
  if @outcome_for(job) is none { job } else { none }
}

fn Desk.finish(edit self, job: Frozen<Sheet>, take outcome: Outcome) {
  @done = (job, outcome)
  changed.wake_all()
}

fn Desk.outcome_for(self, job: Frozen<Sheet>) -> Outcome? {
  (finished, outcome) = try @done
  if finished == job { outcome } else { none }
}

// Most edits take less than this, and waiting for them keeps the table from flickering.
const brief_wait = 150ms

// Asks for this sheet in place of any other, and returns its outcome if that's ready.
pub fn outcome(job: Frozen<Sheet>) -> Outcome? {
  if Jobs.ask(job) {
    _ = changed.wait_until(brief_wait, () => Jobs.pending() is none)
  }

  Jobs.outcome_for(job)
}

// Runs until it's canceled. Work on a sheet is dropped as soon as another is asked for.
pub fn serve() {
  var earlier: Frozen<Results>? = none
  while changed.wait_for_item(() => Jobs.pending()) is :ok(job) {
    attempt = tasks.cancel_when(
      () => work_out(job, earlier),
      () => _ = changed.wait_until(() => Jobs.pending() != job),
    )
    if attempt is some(:finished(found)) { earlier = found }
    if attempt is some(ended) { Jobs.finish(job, ended) }
  }
}

// Returns none if it's canceled.
fn work_out(job: Frozen<Sheet>, earlier: Frozen<Results>?) -> Outcome? {
  found = tasks.isolated(() => {
    cores.compute(() => Frozen.of(Results.of(job.value, earlier)))
  }) catch tasks.StopReport(report) {
    return if report.reason is :canceled { none } else { :stopped("{report.reason}") }
  }

  :finished(try found)
}
