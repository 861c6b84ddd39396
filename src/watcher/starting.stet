// Gets the lock and the settings that the first service of a run starts on.
part of watcher

// How often to look whether the old service has gone.
const vacancy_poll_time = 100ms

// All that's needed to start the service.
type Launch { published: Published, lock: ServiceLock }

// Waits until the last watcher's service has gone, and there are good settings for the next.
fn Watcher.wait_to_start(edit self) -> Launch? {
  while @source.read_settled() is some(reading) {
    @output.protect_for_start(reading)
    {
      @output.reclaim()
      lock = @output.lock_service() else {
        _ = @wait_for_old_service()
        continue  // The files may have changed meanwhile.
      }

      first = @first_settings(reading)
      @status.set_failure(none)
      if take first is some(published) and not tasks.is_canceled() {
        return Launch { published, lock }
      }
    } catch e {
      if e is Protected(_) {
        @status.set_failure(none)
        @status.set_holdup("can't start the service, so waiting for good settings: {e}")
      } else {
        @status.set_failure("{e}")
      }
    }

    @wait_for_change()
  }

  none
}

// Returns the lock once that service has let go of it, or none if it's canceled.
fn Watcher.wait_for_old_service(edit self) -> ServiceLock? {
  @status.set_holdup("waiting for the old service and its workers to end")
  while not tasks.is_canceled() {
    @hangups.wait(vacancy_poll_time)
    @heed()
    if take @output.lock_service() is some(lock) { return lock }
  }

  none
}

// If the operator's settings are rejected, the service starts on the trusted ones, or else on those
// that an earlier run published. They're checked again, since the checker or the file may have
// changed meanwhile.
fn Watcher.first_settings(edit self, reading: Reading) -> Published? {
  earlier = @output.last_published()
  last_good = @trials.record.trusted else earlier
  match @publish_reading(reading, last_good, :starting) {
    :published(published) => {
      @status.set_rejection(@output, none)
      return published
    }
    :rejected(rejection) => @status.set_rejection(@output, rejection)
  }

  @keep_record()
  @output.confirm_not_written_by_hand(earlier)
  match @publish_remembered(try last_good, :starting) {
    :published(published) => {
      Log.line("using the last good settings, from an earlier run")
      published
    }
    :rejected(rejection) => {
      whose = if @trials.record.trusted is none { "last good" } else { "trusted" }
      @status.set_holdup(
        "can't start the service on the {whose} settings: {rejection.trim_suffix("\n")}"
      )
      none
    }
  }
}
