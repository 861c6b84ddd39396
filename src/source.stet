// The operator's settings files over time. It only hands out a reading once the files have settled,
// since a deployment takes several steps and a file can be caught half written.
import io
import system
import tasks
import ./disk { Trail }
import ./includes { Reading }
import ./problem { Problem }
import ./report
import ./watches { Gap, Watches }

// How soon to read again when no watch can be relied on to say that it's time.
pub const poll_interval = 1s

// After this many readings that disagree, the operator is told that the files won't settle.
const max_readings = 20

pub type Source {
  top: Text,
  out: Text,
  settle_time: Duration,
  watches: Watches,
  needs_polling: Bool = false,
}

// `top` and `out` are as for `includes.read`.
pub fn Source.new(top: Str, out: Str, settle_time: Duration) -> Source {
  Source { top, out, settle_time, watches: Watches.new() }
}

// Reads until two readings agree that are `settle_time` apart, with no write in place from the
// first to the second. Returns none if it's canceled.
pub fn Source.read_settled(edit self) -> Reading? {
  // What's handed out is the latest reading, and a broken one is never passed off as good.
  claim if result is some(settled) {
    last includes.read(top, out) returned latest
      and top == @top
      and out == @out
      and identical(settled.settings, latest.settings)
      and identical(settled.trail, latest.trail)
      and (latest.problems.is_empty() or not settled.problems.is_empty())
  }

  // Unless the files are going to be polled, that reading's own trail is the one that's watched.
  claim if result is some(settled) and not @needs_polling {
    @watches.gap is none and last Watches.follow(_, watched) returned _ and watched == settled.trail
  }

  // No change slips in between: the files are read again after the watches move, and after any
  // events are dropped.
  claim if result is not none {
    after Watches.follow returned _ { includes.read called }
  }

  claim if result is not none {
    after Watches.pause returned _ { includes.read called }
  }

  // A file can only be known to be whole once it's been read, so that's when it has to be asked.
  claim if result is some(settled) and settled.problems.is_empty() {
    last Source.unfinished_files(_, asked) returned unfinished
      and asked == settled.trail
      and unfinished.is_empty()
      and after includes.read returned _ { Source.unfinished_files called }
  }

  // After that, none of its files is found to have been written to meanwhile.
  claim if result is some(settled) and settled.problems.is_empty() {
    last Source.rewritten_files(_, asked, _) returned rewritten
      and asked == settled.trail
      and rewritten.is_empty()
      and after Source.unfinished_files returned _ { Source.rewritten_files called }
  }

  // The write that ended the last wait may still be reporting, which would cost a second pause.
  @watches.note_queued_changes()

  var earlier = includes.read(@top, @out), causes = List<Problem>()
  var stamps = stamps_of(earlier.trail)
  for _ in 1..max_readings {
    @watches.pause(@settle_time)
    if tasks.is_canceled() { return none }

    // The watches have to come after the pause and before the reading. Then, if the trail is still
    // the same, any change that the reading misses is left for `wait_for_change` to find.
    @follow(earlier.trail)
    var unfinished = @unfinished_files(earlier.trail)
    reading = includes.read(@top, @out)
    is_same = agree(earlier, reading)

    // A writer that came during the reading either still has its file open, or has closed it and so
    // been reported. That only holds if they're asked in this order.
    if is_same and unfinished.is_empty() { unfinished = @unfinished_files(reading.trail) }
    causes = @rewritten_files(reading.trail, edit stamps)
    if not is_same {
      causes.append(disagreements(earlier, reading))
    } else if causes.is_empty() {
      @needs_polling = not unfinished.is_empty() or @watches.gap is not none
      return if unfinished.is_empty() {
        Reading { ..reading, is_settled: true }
      } else {
        Reading { ..reading, problems: unfinished }
      }
    }

    earlier = reading
  }

  @needs_polling = true
  restless = Problem { place: none, message: "{@top} or a file that it includes keeps changing" }
  Reading { ..earlier, problems: [restless] + causes }
}

// Reads the files as they are now. They may be half written, so their values are only fit for a
// report.
pub fn Source.glance(self) -> Reading { includes.read(@top, @out) }

// Lines may have moved, so a file that keeps being replaced with other comments holds nothing up.
fn agree(earlier: Reading, later: Reading) -> Bool {
  earlier.settings.values == later.settings.values
    and earlier.problems == later.problems
    and earlier.trail == later.trail
}

// Points to what keeps changing.
fn disagreements(earlier: Reading, later: Reading) -> List<Problem> {
  var problems = if later.problems.is_empty() { earlier.problems } else { later.problems }
  problems.append(report.differences(later.settings, earlier.settings))
  for step in later.trail.difference(earlier.trail).union(earlier.trail.difference(later.trail)) {
    if step is :contents(file) {
      problems.push(Problem { place: none, message: "{file} is only sometimes included" })
    }
  }

  problems
}

fn Source.follow(edit self, trail: Trail) {
  had_gap = @watches.gap is not none
  @watches.follow(trail)
  if not had_gap and @watches.gap is some(Gap { path, reason }) {
    why: LogLine = if reason is :full { "no inotify watches are left" } else { "{reason}" }
    Log.line("can't watch {path} ({why}), so reading the settings every {poll_interval}")
  }
}

fn Source.unfinished_files(self, trail: Trail) -> List<Problem> {
  trail.filter_map(step => if step is :contents(file) and @watches.is_being_written(file) {
    Problem { place: none, message: "{file} is still open for writing" }
  } else {
    none
  })
}

// The identity, size and time of each file of a trail. They show the writes that no watch reports,
// as to a file that wasn't watched yet.
type Stamps = Map<Text, system.Stat?>

fn stamps_of(trail: Trail) -> Stamps {
  var stamps: Stamps = Map()
  for step in trail {
    // If this fails, so has the reading.
    if step is :contents(file) {
      stamps[file] = io.stat(disk.path_of(file)) catch _ { none }
    }
  }

  stamps
}

// A problem for each file that may have been written in place since `stamps` were taken, just
// before the last pause. Brings them up to date.
fn Source.rewritten_files(edit self, trail: Trail, edit stamps: Stamps) -> List<Problem> {
  earlier = replace(edit stamps, stamps_of(trail))
  @watches.note_queued_changes()
  stamps.filter_map((file, stamp) => {
    has_changed = earlier.get(file) is some(had) and had != stamp
    if @watches.was_written(file) or (has_changed and not @watches.was_replaced(file)) {
      Problem { place: none, message: "{file} is still being written to" }
    } else {
      none
    }
  })
}

// Whether the last settled reading may be out of date already.
pub fn Source.may_have_changed(edit self) -> Bool {
  @watches.note_queued_changes()
  @needs_polling or @watches.has_changed
}

// Returns when the last settled reading may be out of date, or after `limit` at the latest.
pub fn Source.wait_for_change(edit self, limit: Duration) {
  claim before Watches.wait_for_change(_, time) {
    time <= limit and (time <= 1s or not (old self).needs_polling)
  }

  _ = @watches.wait_for_change(if @needs_polling { min(limit, poll_interval) } else { limit })
}
