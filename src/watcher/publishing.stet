// The one way that settings get published: past the bars, and then past the checker.
part of watcher

type Outcome = published(Published) | rejected(report: Text)

// What the watcher is doing when it runs the checker.
type Occasion = starting | running(read Running) | going_back

// Publishes what the operator's files give, or else reports on their lines.
fn Watcher.publish_reading(
  edit self,
  reading: Reading,
  last_good: read Settings?,
  occasion: Occasion,
) -> Outcome {
  // A reading that has problems is only part of the settings, which the checker might well pass.
  claim before Checker.check(_, checked, _) {
    reading.problems.is_empty() and identical(checked, reading.settings)
  }

  // Complaints are traced through the very settings that the checker was given.
  claim before report.explain(printed, blamed, _) {
    last Checker.check(_, checked, _) returned :rejected(_, said)
      and identical(checked, blamed)
      and said == printed
  }

  claim if succeeds and result is :rejected(_) {
    Output.publish never called
      and (not reading.problems.is_empty()
        or (old self).trials.record.is_barred(reading.settings.values)
        or Checker.check returned :rejected(_, _))
  }

  claim if succeeds and result is :published(published) {
    was_just_published(published, reading.settings)
  }

  if not reading.problems.is_empty() {
    return :rejected(report.render("the settings can't be read", reading.problems))
  }

  match @publish_if_good(reading.settings, occasion) {
    :published(published) => :published(published)
    :barred(text) => :rejected(text)
    :rejected(reason, printed) =>
      :rejected(report.render(reason, report.explain(printed, reading.settings, last_good)))
  }
}

// Publishes the trusted settings, or an earlier run's. A report on them names no line, since the
// operator's files may have anything by now.
fn Watcher.publish_remembered(edit self, settings: Settings, occasion: Occasion) -> Outcome {
  claim if succeeds and result is :rejected(_) {
    Output.publish never called
      and ((old self).trials.record.is_barred(settings.values)
        or Checker.check returned :rejected(_, _))
  }

  claim if succeeds and result is :published(published) { was_just_published(published, settings) }

  match @publish_if_good(settings, occasion) {
    :published(published) => :published(published)
    :barred(text) => :rejected(text)
    :rejected(reason, printed) =>
      :rejected(report.render(reason, report.complaints(printed, settings)))
  }
}

// Whether `published` has these settings, and came from the latest publish.
spec fn was_just_published(published: Published, settings: Settings) -> Bool {
  identical(published.settings, settings)
    and last Output.publish returned latest
    and identical(latest, published)
}

type Decision = published(Published) | barred(report: Text) | rejected(reason: Text, printed: Text)

// Publishes settings unless they're barred, or the checker rejects them.
fn Watcher.publish_if_good(edit self, settings: Settings, occasion: Occasion) -> Decision {
  claim before Checker.check(_, checked, _) { identical(checked, settings) }

  // Barred values are never published, and nothing is until the record has been saved.
  claim before Output.publish(_, _) {
    not (old self).trials.record.is_barred(settings.values) and Trials.keep_record returned _
  }

  claim if succeeds {
    match result {
      :published(published) => was_just_published(published, settings)
      :barred(_) =>
        Output.publish never called and (old self).trials.record.is_barred(settings.values)
      :rejected(_, _) => Output.publish never called and Checker.check returned :rejected(_, _)
    }
  }

  if @bar_report(settings) is some(text) {
    @keep_record()  // A bar isn't announced until it would outlast a restart.
    return :barred(text)
  }

  match @check(settings, occasion) {
    :approved(approved) => {
      prove last Checker.check returned :approved(latest) and identical(latest, approved)
      prove identical(approved.settings, settings)

      // Going back has to find these lines, even if the service is never told of them.
      @trials.note_lines(settings)

      // With no record, the next run would trust whatever this one published.
      @keep_record()
      :published(@output.publish(approved))
    }
    :rejected(reason, printed) => :rejected(reason, printed)
  }
}

fn Watcher.bar_report(self, settings: Settings) -> Text? {
  reason = try @trials.record.bar_on(settings.values)
  report.render_bar(reason, settings, @trials.record.trusted)
}

// Runs the checker, and sees to what can't wait until a slow check is over.
fn Watcher.check(edit self, settings: Settings, occasion: Occasion) -> Verdict {
  match occasion {
    :starting => {
      verdict = check_in(@output, @checker, settings)

      // An include may have been added meanwhile.
      if @source.may_have_changed() { @output.spare_included(@source.glance()) }
      verdict
    }
    :running(running) =>
      @trials.attend(@output, running, () => check_in(@output, @checker, settings))
    :going_back => check_in(@output, @checker, settings)
  }
}

fn check_in(folder: Output, checker: Checker, settings: Settings) -> Verdict {
  // The candidate is only saved once it and its folder are known to be still this watcher's.
  claim before Checker.check(_, _, _) {
    Output.confirm_candidate(values: settings.values) returned _
  }

  claim if succeeds and result is :approved(approved) { identical(approved.settings, settings) }

  folder.confirm_candidate(settings.values)
  checker.check(settings, folder.candidate())
}
