// After a failed trial, puts the service back on the trusted settings, by a signal if it's still
// running, and otherwise by starting it again.
part of watcher

// How far apart the signals may come when a supervisor stops all of the watcher's processes.
const stop_lag = 20ms

fn Watcher.fail_trial(edit self, live: Settings, reason: Str) {
  // Stopping the watcher fails nothing, even if the service or the health program heard first.
  if tasks.sleep(stop_lag) is not :woke { return }

  // A SIGHUP that's still waiting its turn came before this bar, so it mustn't lift it.
  @heed()

  io.print_error("the settings failed their trial: {reason}")
  @trials.condemn(live, reason)
}

// Puts a running service back on the trusted settings.
fn Watcher.go_back(edit self, edit running: Running) {
  // The service is only asked to reload once the trusted settings are published, and just once.
  claim before Service.reload(_, _, told, next) {
    identical(told, (old running).settings)
      and last Watcher.publish_trusted returned some(latest)
      and identical(latest, next)
  }

  claim Service.reload.calls.size <= 1

  if not @has_way_back(running.settings) { return }

  published = @publish_trusted(running.settings) else return
  running.drop_owed_signal()
  if service.is_over(running.child) { return }

  _ = running.reload(@service, published)
  @trials.begin(running.settings)
  Log.line("went back to the trusted settings, and signaled the service")
}

// Publishes the trusted settings for a service that has ended, however many tries that takes.
fn Watcher.wait_to_restart(edit self, failed: Settings) -> Launch? {
  claim if result is some(launch) {
    last Watcher.publish_trusted returned some(latest) and identical(latest, launch.published)
  }

  while not tasks.is_canceled() and @has_way_back(failed) {
    {
      // The lock comes first, or a retry for it could drop a bar that's been reported.
      lock = try @lock_for_restart()
      published = try @publish_trusted(failed)
      if tasks.is_canceled() { return none }
      @status.set_failure(none)
      Log.line("went back to the trusted settings")
      return Launch { published, lock }
    } catch e {
      @status.set_failure("{e}")
      _ = tasks.sleep(retry_time)
    }
  }

  none
}

// Returns none if it's canceled.
fn Watcher.lock_for_restart(edit self) -> ServiceLock? {
  @output.reclaim()
  @keep_record()  // The new bar mustn't wait for the old service.
  @output.lock_service() else @wait_for_old_service()
}

// Whether any settings are trusted. If none are, the values that failed are reprieved.
fn Watcher.has_way_back(edit self, failed: Settings) -> Bool {
  claim before Record.unbar(_, values) {
    values == failed.values and (old self).trials.record.trusted is none
  }

  if @trials.record.trusted is not none { return true }

  Log.line("there are no trusted settings to go back to")
  @trials.reprieve(failed)
  false
}

// Checks and publishes the trusted settings in place of `failed`. Returns none if there's no going
// back.
fn Watcher.publish_trusted(edit self, failed: Settings) -> Published? {
  spec kept = (old self).trials.record.trusted
  claim if succeeds and result is some(published) {
    kept is some(settings) and identical(published.settings, settings) and Output.publish returned _
  }

  claim before Output.publish(_, approved) {
    kept is some(settings) and identical(approved.settings, settings)
  }

  // The bar stays unless they've been rejected.
  claim before Record.unbar(_, values) {
    values == failed.values and Watcher.publish_remembered returned :rejected(_)
  }

  trusted = try @trials.record.trusted

  // The bar is saved first, in case the watcher is killed during the check.
  @output.reclaim()
  @keep_record()
  match @publish_remembered(trusted, :going_back) {
    :published(published) => {
      // The next settled reading may be a whole warm-up away.
      current = @source.glance()
      if current.problems.is_empty() and @bar_report(current.settings) is some(text) {
        @status.set_rejection(@output, text)
      }

      published
    }
    :rejected(rejection) => {
      if tasks.is_canceled() { return none }
      io.print_error("can't go back to the trusted settings: {rejection.trim_suffix("\n")}")

      // If an earlier try got as far as publishing them, the service is still owed its signal.
      if @output.needs_publishing(trusted.values) {
        @trials.reprieve(failed)
        @try_to_keep_record()
      }

      none
    }
  }
}
