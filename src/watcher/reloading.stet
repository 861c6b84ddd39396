// Keeps a running service up to date with the operator's files.
part of watcher

data ServiceEnded {}

fn Watcher.keep_up_to_date(edit self, edit running: Running) {
  _ = tasks.sleep(@service.warm_up_time)
  while not tasks.is_canceled() {
    if not running.needs_reading { @wait_for_change(@trials.time_left(running)) }

    setback: Text? = {
      if @trials.has_failed() { @go_back(edit running) }
      none
    } catch e {
      "{e}"
    }

    failure = @act_on_files(edit running) catch failed {
      @fail_trial(running.settings, failed.reason)
      running.needs_reading = true
      continue
    }

    running.needs_reading = false
    @status.set_failure(failure else setback)
  }
}

// Reads the settings and acts on them. Returns what went wrong, if it's no fault of theirs.
fn Watcher.act_on_files(edit self, edit running: Running) -> Text? {
  // The comments are only updated from a reading that's been accepted.
  claim before Output.update_origins(_, settings) {
    any Watcher.update(_, _, accepted) returned none { identical(settings, accepted.settings) }
  }

  reading = try @trials.attend(@output, running, () => @source.read_settled())
  @output.stop_sparing_if_unused(reading)
  {
    rejection = @update(edit running, reading)
    @status.set_rejection(@output, rejection)

    // A bad edit leaves those values published, so the service is still owed its signal.
    if rejection is not none and running.unsignaled is some(owed) {
      _ = @update(edit running, owed)
    }

    @keep_record()

    // This comes last, so that comments that can't be saved hold up nothing else.
    if rejection is none { @output.update_origins(reading.settings) }
    none
  } catch e {
    if e is TrialFailed(failed) { fail failed }
    if e is ServiceEnded(_) { return none }
    if reading.problems.is_empty() and not @output.needs_publishing(reading.settings.values) {
      running.owe_signal(reading)
    }

    "{e}"
  }
}

// Brings the service up to date with a reading, or returns the report on why it's rejected.
fn Watcher.update(edit self, edit running: Running, reading: Reading) -> Text? {
  // The service is only asked to reload once these very settings are published.
  claim before Service.reload(_, _, told, next) {
    identical(told, (old running).settings)
      and identical(next.settings, reading.settings)
      and last Output.publish returned published
      and identical(published, next)
  }

  // Settings that can't be read are rejected, and rejected settings change nothing.
  claim if succeeds and not reading.problems.is_empty() { result is not none }
  claim if succeeds and result is not none {
    Output.publish never called
      and Service.reload never called
      and identical(running.settings, (old running).settings)
  }

  // Nothing else is rejected unless it's barred or the checker says so, and an accepted change is
  // always signaled.
  claim if succeeds and result is not none {
    not reading.problems.is_empty()
      or (old self).trials.record.is_barred(reading.settings.values)
      or Checker.check returned :rejected(_, _)
  }

  claim if succeeds and result is none {
    identical(running.settings, reading.settings)
      and (reading.settings.values == (old running).settings.values or Service.reload returned true)
  }

  @output.reclaim()

  // The published file may differ from what the service has, as after a save that failed late.
  is_unchanged = reading.problems.is_empty() and reading.settings.values == running.settings.values
  if is_unchanged
      and not @trials.has_failed()
      and not @output.needs_publishing(running.settings.values) {
    running.note_lines(reading.settings)
    @trials.note_lines(running.settings)
    return none
  }

  match @publish_reading(reading, running.settings, :running(running)) {
    :rejected(rejection) => return rejection
    :published(published) => {
      // Its end mustn't be blamed on values that it never got.
      if service.has_ended(running.child) { fail ServiceEnded {} }

      prove identical(published.settings, reading.settings)
      is_signaled = running.reload(@service, published)
      prove identical(running.settings, reading.settings)
      prove is_signaled or reading.settings.values == (old running).settings.values
      if is_signaled {
        @trials.begin(running.settings)
        Log.line("published new values, and signaled the service")
      } else {
        Log.line("restored the published file")
      }
    }
  }

  none
}
