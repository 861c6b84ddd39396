// What the operator has been told is wrong. The watcher meets the same trouble at each rescan or
// retry, so it's only logged when it's news. Nothing is once the watcher is stopping, since work
// that was cut short says nothing about the settings.
import io
import tasks
import ./output { Output, Protected, report_name }
import ./report

pub type Status {
  rejection: Text? = none,  // the report on the current settings
  failure: Text? = none,    // why they couldn't be taken up, if it's no fault of theirs
  holdup: Text? = none,     // the last reason that was logged for not starting the service yet
}

pub fn Status.new() -> Status { Status {} }

pub fn Status.has_failure(self) -> Bool { @failure is not none }

// Also keeps rejected.txt up to date.
pub fn Status.set_rejection(edit self, output: Output, rejection: Text?) {
  if tasks.is_canceled() { return }

  is_news = rejection != @rejection
  output.set_report(rejection) catch e {
    if is_news or e is not Protected(_) { Log.line("can't update the report: {e}") }
  }

  if not is_news { return }

  @rejection = rejection
  if rejection is some(text) {
    // The middle of a long report can only be left out if it's in the file.
    is_spared = output.spares(report_name)
    io.print_error(if is_spared { copy text.trim_suffix("\n") } else { report.shorten(text) })
  } else {
    Log.line("the settings are good again")
  }
}

pub fn Status.set_failure(edit self, failure: Text?) {
  if tasks.is_canceled() or failure == @failure { return }

  @failure = failure
  if failure is some(text) {
    io.print_error("can't update the settings, and will retry: {text}")
  }
}

pub fn Status.set_holdup(edit self, reason: Str) {
  if tasks.is_canceled() or @holdup == reason { return }

  @holdup = reason
  io.print_error(reason)
}
