// Puts values on trial when the service gets them, and says when they can be trusted.
import tasks
import ./effective { Settings }
import ./health { Health }
import ./output { Output, record_name }
import ./record { Record }
import ./running { Running }
import ./service

pub data Terms { time: Duration, health: Health? }

// A trial is always of the values that the service has. It stays :failed until it has others.
type Stage = idle | running(ends: MonotonicTime) | failed

pub type Trials {
  terms: Terms?,  // With none, nothing is ever on trial.
  pub readonly record: Record,
  // A save that failed late leaves the right text in the file, but a power cut could undo it.
  has_save_failed: Bool = false,
  stage: Stage = :idle,
}

pub data DamagedRecord {}

pub DamagedRecord is Shown {
  fn text(self) -> LogLine {
    "last-good.trials in the --out folder is damaged. A run without --trial discards it"
  }
}

// Takes up where the last run left off. If that had no trials, what it published is trusted.
pub fn Trials.open(take terms: Terms?, output: Output) -> Trials {
  record = if terms is none {
    Record.new()
  } else if output.read_record() is some(saved) {
    Record.decode(saved) else fail DamagedRecord {}
  } else {
    Record.new(output.last_published())
  }

  Trials { terms, record }
}

// Brings the record's file up to date, or removes it if this run has no trials.
pub fn Trials.keep_record(edit self, edit output: Output) {
  claim identical(@record, old @record)
  claim if succeeds {
    Output.has_exact_text(name: "last-good.trials") returned true
      or Output.set_record returned _
      or Output.leaves_record returned true
  }

  claim before Output.set_record(_, text) {
    if (old self).terms is none { text is none } else { text == (old self).record.encode() }
  }

  wanted: read Record? = if @terms is none { none } else { @record }
  if output.leaves_record(wanted) { return }

  text = wanted?.encode()
  if not @has_save_failed and output.has_exact_text(record_name, text) { return }

  output.reclaim()
  @has_save_failed = true
  output.set_record(text)
  @has_save_failed = false
}

// The service has just been given `live`, and has `delay` before their time counts. This takes the
// place of any other trial.
pub fn Trials.begin(edit self, live: Settings, delay: Duration = 0s) {
  // Any values but the trusted ones get a whole trial.
  claim if @terms is some(terms) and (old @record).trusted?.values != live.values {
    @stage is :running(ends)
      and last Clock.monotonic returned now
      and ends == now + delay + terms.time
  }

  terms = @terms else return
  @stage = if @record.trusted?.values == live.values {
    :idle
  } else {
    :running(Clock.monotonic() + delay + terms.time)
  }

  @note_lines(live)
}

// Keeps up with where the trusted values are set, for their comments and for a report on one that
// goes missing.
pub fn Trials.note_lines(edit self, settings: Settings) {
  claim @record.trusted?.values == (old @record).trusted?.values

  if @record.trusted?.values == settings.values { @record.trust(settings) }
}

pub fn Trials.is_running(self) -> Bool { @stage is :running(_) }
pub fn Trials.has_failed(self) -> Bool { @stage is :failed }

// Bars the values on trial, if there's anything to go back to.
pub fn Trials.condemn(edit self, live: Settings, reason: Str) {
  claim if @record.trusted is not none { @record.is_barred(live.values) }

  if @record.trusted is not none { @record.bar(live.values, reason) }
  @stage = :failed
}

// There's no going back after all, so the values that failed aren't barred, and are tried again.
pub fn Trials.reprieve(edit self, live: Settings) {
  @record.unbar(live.values)
  @begin(live)
}

pub fn Trials.lift_bars(edit self) {
  if not @record.bars.is_empty() {
    Log.line("lifted the bars on settings that failed their trial")
  }

  @record.lift_bars()
}

// Returns none if no trial is due to end.
pub fn Trials.time_left(self, running: Running) -> Duration? {
  :running(ends) = @stage else return none
  if running.delays_judgment() { none } else { max(ends - Clock.monotonic(), 0s) }
}

// The values on trial have failed, and it's for the caller to act on that.
pub data TrialFailed { reason: Text }

type Judgment = undecided | passed(is_saved: Bool) | failed(reason: Text)

// A failure of the work is kept as a value, or it would cancel the health program.
type Attempt<R, E> = done(R) | failed(E)

// Does `work`, and ends the trial if its time is up meanwhile, so that slow work can't extend it.
// It waits for a health program that has started. If the values fail, the work is canceled.
pub fn Trials.attend<R: Owned, E>(
  edit self,
  output: Output,
  running: Running,
  work: fn() -> R fails E,
) -> R {
  // The service's own values are trusted, and only once they've been judged to have passed.
  claim before Record.trust(_, settings) {
    identical(settings, running.settings) and Trials.judge returned :passed(_)
  } except [work]

  @conclude(@judge(output, running), running.settings)
  time_left = @time_left(running) else return work()

  work_ended = tasks.Notify.new()
  trial_failed = tasks.Notify.new()
  (attempt, judgment) = tasks.all(
    () => {
      attempt: Attempt<R, E> = :done(tasks.cancel_on_wake(trial_failed, work)) catch e {
        :failed(e)
      }

      work_ended.wake_all()
      attempt
    },
    () => {
      if work_ended.wait(time_left) is not :timed_out { return Judgment.undecided }
      judgment = @judge(output, running)
      if judgment is :failed(_) { trial_failed.wake_all() }
      judgment
    },
  )

  @conclude(judgment, running.settings)
  match take attempt {
    :done(value) => value
    :failed(e) => fail e
  }
}

// Decides on the values if their time is up. If the service has ended, that's their reason, and if
// the watcher is stopping, they haven't failed. So neither is decided here.
fn Trials.judge(self, output: Output, running: Running) -> Judgment {
  // Nothing is decided before a trial's time is up.
  claim if result is not :undecided {
    @stage is :running(ends) and any Clock.monotonic returned now { now >= ends }
  }

  // They pass if any health program does, and the service is found to be running after that.
  claim if result is :passed(_) {
    last service.is_over returned false
      and (@terms?.health is none or Health.examine returned none)
      and after Health.examine returned _ { service.is_over called }
  }

  claim Health.examine.calls.size <= 1
  claim before Output.set_record(_, _) {
    last service.is_over returned false and (@terms?.health is none or Health.examine returned none)
  }

  if @time_left(running) != 0s or service.is_over(running.child) { return :undecided }
  fault = if @terms?.health is some(health) { health.examine(output.published()) } else { none }
  if service.is_over(running.child) { return :undecided }
  if fault is some(reason) { return :failed(reason) }

  // This can't wait for the work, which may be a long check. If it fails, the watcher tries again.
  is_saved = {
    output.set_record(@record.encode_trusting(running.settings))
    true
  } catch _ {
    false
  }

  Log.line("the settings passed their trial")
  :passed(is_saved)
}

fn Trials.conclude(edit self, judgment: Judgment, live: Settings) {
  match judgment {
    :undecided => {}
    :failed(reason) => fail TrialFailed { reason }
    :passed(is_saved) => {
      @has_save_failed = not is_saved
      @record.trust(live)
      @stage = :idle
    }
  }
}
