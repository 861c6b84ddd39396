# Notes

## Open questions
Each of these was decided here, and is the owner's to overrule.

- **If I include out/candidate.conf, should the last good settings be checked in some other file?** No. The checker is always given that path, so a start waits for good settings, unless the file already has just the values to check.
- **What if I include a last-good.trials that I wrote, and start with `--trial`?** It's left as it is, but it counts as a damaged record, so the watcher exits with 2 and doesn't wait. It can't tell which values are barred (rule 8).

## Rules that must always hold
1. My service only ever gets settings that passed my checker, and never part of a file whose writer pauses for less than `--settle`. The comments of `--origins` aren't settings.
2. My service is signaled when a value that it would see has changed, after that value is published, and at no other time. A comment or an overridden value doesn't count.
3. If I change any file or retarget any link on the way to one, it's noticed, even while the settings are broken.
4. A bad edit costs me nothing: the last good settings stay published, and the service keeps running.
5. When settings are rejected, I'm told the file and the line, unless the value is only known from an earlier run.
6. My service never gets a mix of two releases from one swap of a link.
7. The watcher never changes my own settings files, and a start never changes a file that my settings lead to, even in `--out`. One there that I only include once the service is running may be overwritten.
8. Barred values never reach my service until I lift the bar, even after a restart.
9. Going back gives my service exactly the trusted settings, and values on trial only become trusted by passing it.
10. A comment that names a line names the one that gave its value.
11. `--origins` never changes which values my service gets.
12. An `--out` folder has one service at a time.

Rules 1 to 7 also hold while going back.

## Other rules
- Settings are lines of `name = value` and `include PATH`. Values are compared as they're written, so `8` and `"8"` differ.
- A settings file may have 64 MiB, and so may settings.conf when a start goes by it, not counting the comments of `--origins`. There's no limit on all the files together.
- If the settings are broken at a start and none are trusted, the service starts on the last published ones, if the checker still passes them and the file is still in a watcher's form. Otherwise it waits for good ones.
- A watcher's form is just sorted `name = value` lines, either with no comments or each under one that `--origins` could have written. Both are read with or without the option.
- If the service ends outside a trial, the watcher exits with the same code, and leaves restarts to whatever started it.
- A value can't be empty, so write `""`. It has to be UTF-8 with no control characters, and its quotes have to close. A single quote only counts at its start.
- `include` and `include-optional` can't be names. Only the last name of a path may have `*` or `?`.
- A file may be included many times, but not by itself. An include has to lead to a regular file.
- `include-optional` doesn't excuse a link that leads nowhere, or a file that can't be read. A pattern may match nothing.
- A relative `--settings` path starts at `$PWD`, so the links that the shell took to get there are watched too.
- Settings are used once two readings agree that are `--settle` apart. After 20 that don't, they're reported as still changing, with the files that were written to and what differed between the last two.
- Two readings don't agree if one of their files is written in place between them, or within 10 ms after, even with just a comment or a repeated value. A `touch` counts as a write. A file that's replaced by a rename may have other comments, unless its folder isn't watched, since a rename then looks like a new file that's half written.
- Settings are rejected while one of their files is open for writing. For another user's file, that's only known from its creation and its writes, if they came since its folder was first watched, and for 30 s after the last. So a new hard link to another user's empty file waits 30 s.
- Changes that inotify doesn't report, such as a mount or an edit from another NFS client, are found within `--rescan`. If a path can't be watched, the settings are read every second.
- Settings that the checker rejected are checked again at each rescan, and whenever a file is touched. A report is only logged when it changes, and a long one is logged without its middle.
- A report lists the first 100 bad lines of each file.
- A missing value that's only known from an earlier run is reported as `NAME was set in an earlier run, and is now missing`, with no file or line, even if the report then names none.
- If the checker rejects the trusted settings, or the last published ones at a start, all of its complaints are logged, with the name of any setting that they blame. They have no file or line, no differences follow them, and they don't go in rejected.txt.
- A checker that crashes, can't be run or outlasts `--check-timeout` rejects the settings. The first 1 MiB of its output is kept.
- A check that's under way isn't abandoned for a newer change, which is taken up next.
- If publishing or signaling fails, it's tried again every 2 s. Values that were published still get their signal if a bad edit comes meanwhile, once the checker passes them again. The service doesn't start until settings can be published.
- No settings file, nor any link on the way to one, may be in the `--out` folder. The watcher won't start in a folder whose settings.conf, candidate.conf, rejected.txt or last-good.trials isn't a watcher's. A folder that has a last-good.lock counts as a watcher's.
- A start lasts until the service is started. A file in `--out` that my files lead to in that time, even through a pattern, a link or another file there, is spared until they've settled and lead into `--out` no more. If that's rejected.txt, reports are only logged. If it's missing, it may be made.
- If my files lead into `--out` at a start, and settings.conf already has the values to start on, it's left as it is, with or without comments, until my files are accepted.
- If `--out` is later replaced by such a folder, by one that another watcher is using, or by a link to any other folder, nothing is published until that's undone.
- `--out` is resolved once, at the start. If its settings.conf is changed or removed, it's restored at the next rescan that finds good settings, with no signal.
- The watcher exits with 2 if it can't start, and with 128 plus the signal's number if the service is killed. If it's told to stop, it ends by that signal.
- If the watcher is killed, the service gets SIGTERM, and SIGKILL after `--stop-timeout`.
- The wait for the last watcher's service has no time limit, and that service is never signaled. Nothing is published meanwhile, and the files are read again afterward.
- If `--out` is emptied, removed or replaced, a running service only counts as the new folder's once its watcher has taken that, at the next reading, and if /proc shows it.
- The `stet-exec` process above the service keeps track of its workers. If that's killed too, only those that still have descriptor 10 open are waited for, and nothing stops them.

### With --trial
- Values other than the trusted ones are on trial, from their signal or from the end of the warm-up. They fail if the service ends first, even in its warm-up, or if the health program fails when the time is up.
- A service has ended once its own process has, but it's only started again when its workers have gone too.
- Newer accepted values get a whole trial, and the replaced ones have neither passed nor failed. Changing back to the trusted values ends a trial. A comment, a rejected edit or a slow check neither ends nor extends it, and stopping the watcher fails nothing.
- After a failure the values are barred as a whole set, and the trusted settings are checked, published, and signaled or started on. A check that's under way is stopped for that, and is done again afterward.
- With no trusted settings, or if the checker rejects them, nothing goes back and nothing is barred. The watcher exits if the service has ended, and otherwise the trial begins again. That trial doesn't end until the files have been read and checked once.
- The bar is saved before the trusted settings are checked, so it stays if the watcher is stopped or killed during that check.
- If going back meets a full disk or a signal that fails, it's tried again every 2 s.
- A trial doesn't end while newer values are published and still owed their signal, since the health program would judge the wrong ones.
- An edit or a SIGHUP that comes during the warm-up, a check or a run of the health program is taken up when that's over. SIGHUP lifts just the bars that there were when it came.
- The first 1 MiB of the health program's output is logged, whether it passes or fails.
- If my files are rejected at a start and no settings are trusted yet, the last published ones get a whole trial, even if their last trial was cut short.
- If the record is damaged, a run with `--trial` exits with 2, since it can't tell which values are barred.
- A start with rejected files uses the trusted settings, and waits for good ones if the checker rejects those too. It also waits if the files lead into `--out` and settings.conf was written by hand (rule 7).
- Nothing is published, and no bar is reported, until the record is saved. If it's changed or removed while the watcher runs, it's restored at the next rescan. A pass counts even if it can't be saved at once.
- With no record, settings.conf is trusted if it's in a watcher's form. A run without `--trial` removes the record, once it isn't spared.

### With --origins
- The checker is given the same candidate.conf as without the option, and isn't run when only the comments change.
- While my files are accepted, the comments keep up with them, with no signal and no effect on a trial. While they're rejected, the comments stay with the published values.
- If the comments can't be saved, that's tried again every 2 s, and holds up nothing else.
- Settings that the watcher goes back to have the comments that they last had in this run.
- Settings that were kept from an earlier run each have `# from an earlier run`, until my files give exactly those values and are accepted.
- A line break or other control character in a file's name is escaped, as in a report.
