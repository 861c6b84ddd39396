// Puts values on trial when the service gets them, and says when they can be trusted.
import exec
import tasks
import ./effective { Settings }
import ./service

pub data Terms { time: Duration }

// A trial is always of the values that the service has.
type Stage = idle | running(ends: MonotonicTime)

pub type Trials {
  terms: Terms?,  // With none, nothing is ever on trial.
  pub readonly trusted: Settings? = none,
  stage: Stage = :idle,
  // While this is set, a trial doesn't end even if its time is up.
  pub is_held: Bool = false,
}

pub fn Trials.new(take terms: Terms?) -> Trials { Trials { terms } }

// The service has just been given `live`, and has `delay` before their time counts. This takes the
// place of any other trial.
pub fn Trials.begin(edit self, live: Settings, delay: Duration = 0s) {
  terms = @terms else return
  @stage = if @trusted?.values == live.values {
    :idle
  } else {
    :running(Clock.monotonic() + delay + terms.time)
  }
}

// Returns none if no trial is due to end.
pub fn Trials.time_left(self) -> Duration? {
  :running(ends) = @stage else return none
  if @is_held { none } else { max(ends - Clock.monotonic(), 0s) }
}

// The service, and the settings that it was last told to load.
pub data Subject { child: read exec.Child, live: read Settings }

// A failure of the work is kept as a value, or it would cancel the other task.
type Attempt<R, E> = done(R) | failed(E)

// Does `work`, and ends the trial if its time is up meanwhile, so that slow work can't extend it.
pub fn Trials.attend<R: Owned, E>(edit self, subject: Subject?, work: fn() -> R fails E) -> R {
  tried = subject else return work()
  if @time_left() == 0s { @pass_if(@judge(tried), tried.live) }
  time_left = @time_left() else return work()

  work_ended = tasks.Notify.new()
  (outcome, has_passed) = tasks.all(
    () => {
      outcome: Attempt<R, E> = { :done(work()) } catch e { :failed(e) }
      work_ended.wake_all()
      outcome
    },
    () => work_ended.wait(time_left) is :timed_out and @judge(tried),
  )

  @pass_if(has_passed, tried.live)
  match take outcome {
    :done(value) => value
    :failed(e) => fail e
  }
}

// Whether values whose time is up have passed.
fn Trials.judge(self, subject: Subject) -> Bool {
  if service.is_over(subject.child) { return false }

  Log.line("the settings passed their trial")
  true
}

fn Trials.pass_if(edit self, has_passed: Bool, live: Settings) {
  if not has_passed { return }

  @trusted = live
  @stage = :idle
}
