// Starts the service and looks after it until it ends. Each stage of that is in a part of its own.
part watcher/starting, watcher/reloading, watcher/going_back, watcher/publishing

import exec
import io
import tasks
import ./checker { Checker, Verdict }
import ./effective { Settings }
import ./hangups { Hangups }
import ./includes { Reading }
import ./output { Output, Protected, Published, ServiceLock }
import ./record { Record }
import ./report
import ./running { Running }
import ./service { Service }
import ./source { Source }
import ./status { Status }
import ./trials { TrialFailed, Trials }

// How soon to try again after a failure that's no fault of the settings, such as a full disk.
const retry_time = 2s

// How long the record may hold up the watcher's exit.
const last_save_time = 3s

pub unique type Watcher {
  source: Source,
  checker: Checker,
  output: Output,
  service: Service,
  trials: Trials,
  hangups: Hangups,
  rescan_time: Duration,
  status: Status = Status.new(),
}

pub data CannotStart { reason: LogLine }

pub CannotStart is Shown {
  fn text(self) -> LogLine { "can't start the service: {@reason}" }
}

pub fn Watcher.new(
  take source: Source,
  take checker: Checker,
  take output: Output,
  take service: Service,
  take trials: Trials,
  take hangups: Hangups,
  rescan_time: Duration,
) -> Watcher {
  Watcher { source, checker, output, service, trials, hangups, rescan_time }
}

// Runs until the service ends and there's no going back, or until the task is canceled, which stops
// the service. Returns how the service ended, or none if it never started.
pub fn Watcher.run(edit self) -> exec.StopResult? {
  spec out = (old self).output

  // The service is told the path that every publish saves at, and doesn't start before the first.
  claim before Service.start(_, _, told, _) {
    told == out.published() and Output.publish returned _
  }

  claim before Output.publish(used, _) { used.published() == out.published() }

  // Every check and every publish goes through the one function whose claims cover them.
  claim never uses Checker.check except [Watcher.publish_if_good]
  claim never uses Output.publish except [Watcher.publish_if_good]
  claim never uses Watcher.publish_if_good except [
    Watcher.publish_reading,
    Watcher.publish_remembered,
  ]

  // The same goes for an update of the comments alone.
  claim never uses Output.update_origins except [Watcher.act_on_files]

  // Settings that haven't been checked yet go in another file.
  claim before Checker.check(_, _, file) {
    output.is_file_in(out.real_folder, "candidate.conf", file)
  }

  // Only the watcher's own five files are ever saved, and only two of them are removed.
  claim before io.save(path, _, _) {
    output.is_file_in(out.real_folder, "settings.conf", path)
      or output.is_file_in(out.real_folder, "last-good.service.lock", path)
      or output.is_file_in(out.real_folder, "candidate.conf", path)
      or output.is_file_in(out.real_folder, "rejected.txt", path)
      or output.is_file_in(out.real_folder, "last-good.trials", path)
  }

  claim before io.remove(path, _) {
    output.is_file_in(out.real_folder, "rejected.txt", path)
      or output.is_file_in(out.real_folder, "last-good.trials", path)
  }

  // The checker saves the candidate, so it's only run by the function that confirms that first.
  claim never uses Checker.check except [check_in]

  // Values only become trusted at the end of a trial.
  claim never uses Record.trust except [Trials.attend, Trials.note_lines]

  // A bar only goes at SIGHUP, or if there turns out to be no going back.
  claim never uses Record.lift_bars except [Watcher.heed]
  claim never uses Record.unbar except [Watcher.has_way_back, Watcher.publish_trusted]

  end = @supervise()

  // A SIGHUP or a failed save may still be outstanding.
  tasks.uncanceled(last_save_time, () => {
    // A start that was stopped may not have found yet that the record is the operator's file.
    if end is none { @output.spare_included(@source.glance()) }
    @heed()
    @try_to_keep_record()
  })

  end
}

fn Watcher.supervise(edit self) -> exec.StopResult? {
  var launch = try @wait_to_start()
  var is_restart = false
  loop {
    Launch { published, lock } = take launch
    child = match @service.start(published, @output.published(), lock) {
      :started(started) => started
      :not_runnable => fail CannotStart { reason: "it isn't a program" }
      :failed(e) => fail CannotStart { reason: "{e}" }
    }

    @output.note_service(service.keeper_of(child))
    Log.line("started the service")
    var running = Running.new(child, published.settings, is_restart)
    @trials.begin(running.settings, delay: @service.warm_up_time)
    (_, end) = tasks.race(() => @keep_up_to_date(edit running), () => exec.wait_for_end(child))
    if end is :timed_out {
      Log.line("stopping the service")
      return exec.stop(child, :term, @service.stop_time)
    }

    if @trials.is_running() { @fail_trial(running.settings, service.describe(end)) }
    if not @trials.has_failed() { return end }
    launch = @wait_to_restart(running.settings) else return end
    is_restart = true
  }
}

// `time_left` is how long a trial has to go, if one is due to end.
fn Watcher.wait_for_change(edit self, time_left: Duration? = none) {
  var limit = if @status.has_failure() { retry_time } else { @rescan_time }
  if time_left is some(left) { limit = min(limit, left) }
  _ = tasks.race(() => @source.wait_for_change(limit), () => @hangups.wait())
  @heed()
}

// Lifts the bars if there has been a SIGHUP.
fn Watcher.heed(edit self) {
  claim before Record.lift_bars(_) { Hangups.take_all returned true }

  if not @hangups.take_all() { return }

  @trials.lift_bars()
  @try_to_keep_record()
}

fn Watcher.keep_record(edit self) { @trials.keep_record(edit @output) }

fn Watcher.try_to_keep_record(edit self) {
  @keep_record() catch e { Log.line("can't update the record of trials: {e}") }
}
