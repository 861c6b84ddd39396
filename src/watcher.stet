// The main loop: read the settings, check them, publish them, and tell the service.
part watcher/publishing

import exec
import io
import tasks
import ./checker { Checker, Verdict }
import ./effective { Settings }
import ./hangups { Hangups }
import ./includes { Reading }
import ./output { Output, Protected, Published, ServiceLock }
import ./record { Record }
import ./report
import ./running { Running }
import ./service { Service }
import ./source { Source }
import ./status { Status }
import ./trials { TrialFailed, Trials }

// How soon to try again after a failure that's no fault of the settings, such as a full disk.
const retry_time = 2s

// How far apart the signals may come when a supervisor stops all of the watcher's processes.
const stop_lag = 20ms

// How often to look whether the old service has gone.
const vacancy_poll_time = 100ms

// How long the record may hold up the watcher's exit.
const last_save_time = 3s

pub unique type Watcher {
  source: Source,
  checker: Checker,
  output: Output,
  service: Service,
  trials: Trials,
  hangups: Hangups,
  rescan_time: Duration,
  status: Status = Status.new(),
}

data ServiceEnded {}

pub data CannotStart { reason: LogLine }

pub CannotStart is Shown {
  fn text(self) -> LogLine { "can't start the service: {@reason}" }
}

pub fn Watcher.new(
  take source: Source,
  take checker: Checker,
  take output: Output,
  take service: Service,
  take trials: Trials,
  take hangups: Hangups,
  rescan_time: Duration,
) -> Watcher {
  Watcher { source, checker, output, service, trials, hangups, rescan_time }
}

// Runs until the service ends and there's no going back, or until the task is canceled, which stops
// the service. Returns how the service ended, or none if it never started.
pub fn Watcher.run(edit self) -> exec.StopResult? {
  spec out = (old self).output

  // The service is told the path that every publish saves at, and doesn't start before the first.
  claim before Service.start(_, _, told, _) {
    told == out.published() and Output.publish returned _
  }

  claim before Output.publish(used, _) { used.published() == out.published() }

  // Every check and every publish goes through the one function whose claims cover them.
  claim never uses Checker.check except [Watcher.publish_if_good]
  claim never uses Output.publish except [Watcher.publish_if_good]
  claim never uses Watcher.publish_if_good except [
    Watcher.publish_reading,
    Watcher.publish_remembered,
  ]

  // The same goes for an update of the comments alone.
  claim never uses Output.update_origins except [Watcher.catch_up]

  // Settings that haven't been checked yet go in another file.
  claim before Checker.check(_, _, file) {
    output.is_file_in(out.real_folder, "candidate.conf", file)
  }

  // Only the watcher's own five files are ever saved, and only two of them are removed.
  claim before io.save(path, _, _) {
    output.is_file_in(out.real_folder, "settings.conf", path)
      or output.is_file_in(out.real_folder, "last-good.service.lock", path)
      or output.is_file_in(out.real_folder, "candidate.conf", path)
      or output.is_file_in(out.real_folder, "rejected.txt", path)
      or output.is_file_in(out.real_folder, "last-good.trials", path)
  }

  claim before io.remove(path, _) {
    output.is_file_in(out.real_folder, "rejected.txt", path)
      or output.is_file_in(out.real_folder, "last-good.trials", path)
  }

  // Each function that saves or removes one claims to confirm the folder first.
  claim never uses Checker.check except [check_in]

  // Values only become trusted at the end of a trial.
  claim never uses Record.trust except [Trials.attend, Trials.note_lines]

  // A bar only goes at SIGHUP, or if there turns out to be no going back.
  claim never uses Record.lift_bars except [Watcher.heed]
  claim never uses Record.unbar except [Watcher.has_way_back, Watcher.publish_trusted]

  end = @supervise()

  // A SIGHUP or a failed save may still be outstanding.
  tasks.uncanceled(last_save_time, () => {
    if end is none { @output.spare_included(@source.glance()) }  // The start may have read nothing.
    @heed()
    @try_to_keep_record()
  })

  end
}

// All that's needed to start the service.
type Launch { published: Published, lock: ServiceLock }

fn Watcher.supervise(edit self) -> exec.StopResult? {
  var launch = try @wait_to_start()
  var is_restart = false
  loop {
    Launch { published, lock } = take launch
    child = match @service.start(published, @output.published(), lock) {
      :started(started) => started
      :not_runnable => fail CannotStart { reason: "it isn't a program" }
      :failed(e) => fail CannotStart { reason: "{e}" }
    }

    @output.note_service(service.keeper_of(child))
    Log.line("started the service")
    var running = Running.new(child, published.settings, is_restart)
    @trials.begin(running.settings, delay: @service.warm_up_time)
    (_, end) = tasks.race(() => @keep_up_to_date(edit running), () => exec.wait_for_end(child))
    if end is :timed_out {
      Log.line("stopping the service")
      return exec.stop(child, :term, @service.stop_time)
    }

    if @trials.is_running() { @fail_trial(running.settings, service.describe(end)) }
    if not @trials.has_failed() { return end }
    launch = @wait_to_restart(running.settings) else return end
    is_restart = true
  }
}

// Waits until the last watcher's service has gone, and there are good settings for the next.
fn Watcher.wait_to_start(edit self) -> Launch? {
  while @source.read_settled() is some(reading) {
    @output.protect_for_start(reading)
    {
      @output.reclaim()
      lock = @output.lock_service() else {
        _ = @wait_for_old_service()
        continue  // The files may have changed meanwhile.
      }

      first = @first_settings(reading)
      @status.set_failure(none)
      if take first is some(published) and not tasks.is_canceled() {
        return Launch { published, lock }
      }
    } catch e {
      if e is Protected(_) {
        @status.set_failure(none)
        @status.set_holdup("can't start the service, so waiting for good settings: {e}")
      } else {
        @status.set_failure("{e}")
      }
    }

    @wait_for_change()
  }

  none
}

// Returns the lock once that service has let go of it, or none if it's canceled.
fn Watcher.wait_for_old_service(edit self) -> ServiceLock? {
  @status.set_holdup("waiting for the old service and its workers to end")
  while not tasks.is_canceled() {
    @hangups.wait(vacancy_poll_time)
    @heed()
    if take @output.lock_service() is some(lock) { return lock }
  }

  none
}

// If the operator's settings are rejected, the service starts on the trusted ones, or else on those
// that an earlier run published. They're checked again, since the checker or the file may have
// changed meanwhile.
fn Watcher.first_settings(edit self, reading: Reading) -> Published? {
  earlier = @output.last_published()
  last_good = @trials.record.trusted else earlier
  match @publish_reading(reading, last_good, :starting) {
    :published(published) => {
      @status.set_rejection(@output, none)
      return published
    }
    :rejected(rejection) => @status.set_rejection(@output, rejection)
  }

  @keep_record()
  @output.confirm_not_written_by_hand(earlier)
  match @publish_remembered(try last_good, :starting) {
    :published(published) => {
      Log.line("using the last good settings, from an earlier run")
      published
    }
    :rejected(rejection) => {
      whose = if @trials.record.trusted is none { "last good" } else { "trusted" }
      @status.set_holdup(
        "can't start the service on the {whose} settings: {rejection.trim_suffix("\n")}"
      )
      none
    }
  }
}

// Publishes the trusted settings for a service that has ended, however many tries that takes.
fn Watcher.wait_to_restart(edit self, failed: Settings) -> Launch? {
  claim if result is some(launch) {
    last Watcher.publish_trusted returned some(latest) and identical(latest, launch.published)
  }

  while not tasks.is_canceled() and @has_way_back(failed) {
    {
      // The lock comes first, or a retry for it could drop a bar that's been reported.
      lock = try @lock_for_restart()
      published = try @publish_trusted(failed)
      if tasks.is_canceled() { return none }
      @status.set_failure(none)
      Log.line("went back to the trusted settings")
      return Launch { published, lock }
    } catch e {
      @status.set_failure("{e}")
      _ = tasks.sleep(retry_time)
    }
  }

  none
}

// Returns none if it's canceled.
fn Watcher.lock_for_restart(edit self) -> ServiceLock? {
  @output.reclaim()
  @keep_record()  // The new bar mustn't wait for the old service.
  @output.lock_service() else @wait_for_old_service()
}

fn Watcher.keep_up_to_date(edit self, edit running: Running) {
  _ = tasks.sleep(@service.warm_up_time)
  while not tasks.is_canceled() {
    if not running.needs_reading { @wait_for_change(@trials.time_left(running)) }

    setback: Text? = {
      if @trials.has_failed() { @go_back(edit running) }
      none
    } catch e {
      "{e}"
    }

    failure = @catch_up(edit running) catch failed {
      @fail_trial(running.settings, failed.reason)
      running.needs_reading = true
      continue
    }

    running.needs_reading = false
    @status.set_failure(failure else setback)
  }
}

// Reads the settings and acts on them. Returns what went wrong, if it's no fault of theirs.
fn Watcher.catch_up(edit self, edit running: Running) -> Text? {
  // The comments are only updated from a reading that's been accepted.
  claim before Output.update_origins(_, settings) {
    any Watcher.update(_, _, accepted) returned none { identical(settings, accepted.settings) }
  }

  reading = try @trials.attend(@output, running, () => @source.read_settled())
  @output.stop_sparing_if_unused(reading)
  {
    rejection = @update(edit running, reading)
    @status.set_rejection(@output, rejection)

    // A bad edit leaves those values published, so the service is still owed its signal.
    if rejection is not none and running.unsignaled is some(owed) {
      _ = @update(edit running, owed)
    }

    @keep_record()

    // This comes last, so that comments that can't be saved hold up nothing else.
    if rejection is none { @output.update_origins(reading.settings) }
    none
  } catch e {
    if e is TrialFailed(failed) { fail failed }
    if e is ServiceEnded(_) { return none }
    if reading.problems.is_empty() and @is_published(reading.settings) {
      running.owe_signal(reading)
    }

    "{e}"
  }
}

fn Watcher.is_published(self, settings: read Settings?) -> Bool {
  settings is some(given) and @output.is_published(given.values)
}

fn Watcher.fail_trial(edit self, live: Settings, reason: Str) {
  // Stopping the watcher fails nothing, even if the service or the health program heard first.
  if tasks.sleep(stop_lag) is not :woke { return }

  // A SIGHUP that's still waiting its turn came before this bar, so it mustn't lift it.
  @heed()

  io.print_error("the settings failed their trial: {reason}")
  @trials.condemn(live, reason)
}

// Puts a running service back on the trusted settings.
fn Watcher.go_back(edit self, edit running: Running) {
  // The service is only asked to reload once the trusted settings are published, and just once.
  claim before Service.reload(_, _, told, next) {
    identical(told, (old running).settings)
      and last Watcher.publish_trusted returned some(latest)
      and identical(latest, next)
  }

  claim Service.reload.calls.size <= 1

  if not @has_way_back(running.settings) { return }

  published = @publish_trusted(running.settings) else return
  running.drop_owed_signal()
  if service.is_over(running.child) { return }

  _ = running.reload(@service, published)
  @trials.begin(running.settings)
  Log.line("went back to the trusted settings, and signaled the service")
}

// Checks and publishes the trusted settings in place of `failed`. Returns none if there's no going
// back.
fn Watcher.publish_trusted(edit self, failed: Settings) -> Published? {
  spec kept = (old self).trials.record.trusted
  claim if succeeds and result is some(published) {
    kept is some(settings) and identical(published.settings, settings) and Output.publish returned _
  }

  claim before Output.publish(_, approved) {
    kept is some(settings) and identical(approved.settings, settings)
  }

  // The bar stays unless they've been rejected.
  claim before Record.unbar(_, values) {
    values == failed.values and Watcher.publish_remembered returned :rejected(_)
  }

  trusted = try @trials.record.trusted

  // The bar is saved first, in case the watcher is killed during the check.
  @output.reclaim()
  @keep_record()
  match @publish_remembered(trusted, :going_back) {
    :published(published) => {
      // The next settled reading may be a whole warm-up away.
      current = @source.glance()
      if current.problems.is_empty() and @bar_report(current.settings) is some(text) {
        @status.set_rejection(@output, text)
      }

      published
    }
    :rejected(rejection) => {
      if tasks.is_canceled() { return none }
      io.print_error("can't go back to the trusted settings: {rejection.trim_suffix("\n")}")

      // If an earlier try got as far as publishing them, the service is still owed its signal.
      if not @is_published(trusted) {
        @trials.reprieve(failed)
        @try_to_keep_record()
      }

      none
    }
  }
}

// Whether any settings are trusted. If none are, the values that failed are reprieved.
fn Watcher.has_way_back(edit self, failed: Settings) -> Bool {
  claim before Record.unbar(_, values) {
    values == failed.values and (old self).trials.record.trusted is none
  }

  if @trials.record.trusted is not none { return true }

  Log.line("there are no trusted settings to go back to")
  @trials.reprieve(failed)
  false
}

// `time_left` is how long a trial has to go, if one is due to end.
fn Watcher.wait_for_change(edit self, time_left: Duration? = none) {
  var limit = if @status.has_failure() { retry_time } else { @rescan_time }
  if time_left is some(left) { limit = min(limit, left) }
  _ = tasks.race(() => @source.wait_for_change(limit), () => @hangups.wait())
  @heed()
}

// Lifts the bars if there has been a SIGHUP.
fn Watcher.heed(edit self) {
  claim before Record.lift_bars(_) { Hangups.take_all returned true }

  if not @hangups.take_all() { return }

  @trials.lift_bars()
  @try_to_keep_record()
}

// Brings the service up to date with a reading, or returns the report on why it's rejected.
fn Watcher.update(edit self, edit running: Running, reading: Reading) -> Text? {
  // The service is only asked to reload once these very settings are published.
  claim before Service.reload(_, _, told, next) {
    identical(told, (old running).settings)
      and identical(next.settings, reading.settings)
      and last Output.publish returned published
      and identical(published, next)
  }

  // Settings that can't be read are rejected, and rejected settings change nothing.
  claim if succeeds and not reading.problems.is_empty() { result is not none }
  claim if succeeds and result is not none {
    Output.publish never called
      and Service.reload never called
      and identical(running.settings, (old running).settings)
  }

  // Nothing else is rejected unless it's barred or the checker says so, and an accepted change is
  // always signaled.
  claim if succeeds and result is not none {
    not reading.problems.is_empty()
      or (old self).trials.record.is_barred(reading.settings.values)
      or Checker.check returned :rejected(_, _)
  }

  claim if succeeds and result is none {
    identical(running.settings, reading.settings)
      and (reading.settings.values == (old running).settings.values or Service.reload returned true)
  }

  @output.reclaim()

  // The published file may differ from what the service has, as after a save that failed late.
  is_unchanged = reading.problems.is_empty() and reading.settings.values == running.settings.values
  if is_unchanged and not @trials.has_failed() and @is_published(running.settings) {
    running.note_lines(reading.settings)
    @trials.note_lines(running.settings)
    return none
  }

  match @publish_reading(reading, running.settings, :running(running)) {
    :rejected(rejection) => return rejection
    :published(published) => {
      // Its end mustn't be blamed on values that it never got.
      if service.has_ended(running.child) { fail ServiceEnded {} }

      prove identical(published.settings, reading.settings)
      is_signaled = running.reload(@service, published)
      prove identical(running.settings, reading.settings)
      prove is_signaled or reading.settings.values == (old running).settings.values
      if is_signaled {
        @trials.begin(running.settings)
        Log.line("published new values, and signaled the service")
      } else {
        Log.line("restored the published file")
      }
    }
  }

  none
}

fn Watcher.keep_record(edit self) { @trials.keep_record(edit @output) }

fn Watcher.try_to_keep_record(edit self) {
  @keep_record() catch e { Log.line("can't update the record of trials: {e}") }
}
