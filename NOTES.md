# Notes

## Rules that must always hold
1. My service only ever gets settings that passed my checker, and never part of a file whose writer pauses for less than `--settle`. The comments of `--origins` aren't settings.
2. My service is signaled when a value that it would see has changed, after that value is published, and at no other time. A comment or an overridden value doesn't count.
3. If I change any file or retarget any link on the way to one, it's noticed, even while the settings are broken.
4. A bad edit costs me nothing: the last good settings stay published, and the service keeps running.
5. When settings are rejected, I'm told the file and the line, unless the value is only known from an earlier run.
6. My service never gets a mix of two releases from one swap of a link.
7. The watcher never changes my own settings files, and a start never changes a file that my settings lead to, even in `--out`. One there that I only include once the service is running may be overwritten.
8. Barred values never reach my service until I lift the bar, even after a restart.
9. Going back gives my service exactly the trusted settings, and values on trial only become trusted by passing it.
10. A comment that names a line names the one that gave its value.
11. `--origins` never changes which values my service gets.
12. An `--out` folder has one service at a time.

## Other rules
These are the ones that neither SPEC.md nor README.md gives.

### Settings files
- Values are compared as they're written, so `8` and `"8"` differ.
- A value can't be empty, so write `""`. It has to be UTF-8 with no control characters, and its quotes have to close, though a single quote only counts at its start. `include` and `include-optional` can't be names.
- An include has to lead to a regular file, which may be included many times, but not by itself. `include-optional` doesn't excuse a link that leads nowhere, or a file that can't be read.
- Only the last name of a path may be a pattern, and it may match nothing.
- A settings file may have 64 MiB, and so may settings.conf when a start goes by it, not counting the comments of `--origins`. There's no limit on all the files together.
- A relative `--settings` path starts at `$PWD`, so the links that the shell took to get there are watched too.

### Noticing changes
- Settings have settled once two readings agree that are `--settle` apart, and none of their files was written in place between them or within 10 ms after. A `touch` or a repeated value counts as a write. A file that's replaced by a rename may have other comments, unless its folder isn't watched, since a rename then looks like a new file that's half written. The report on settings that won't settle names the files that were written to, and what differed between the last two readings.
- Settings are rejected while one of their files is open for writing. For another user's file, that's only known from its creation and its writes, if they came since its folder was first watched, and for 30 s after the last. So a new hard link to another user's empty file waits 30 s.
- Changes that inotify doesn't report, such as a mount or an edit from another NFS client, are found within `--rescan`. If a path can't be watched, the settings are read every second.
- An edit or a SIGHUP that comes during the warm-up, a check or a run of the health program is taken up when that's over. SIGHUP lifts just the bars that there were when it came.

### Checks and reports
- A checker that crashes, can't be run or outlasts `--check-timeout` rejects the settings. The first 1 MiB of its output is kept, and as much of the health program's is logged, whether that passes or fails.
- Settings that the checker rejected are checked again at each rescan, and whenever a file is touched. It isn't run when only the comments of `--origins` change.
- A report lists the first 100 bad lines of each file. It's only logged when it changes, and a long one is logged without its middle.
- A missing value that's only known from an earlier run is reported as `NAME was set in an earlier run, and is now missing`, with no file or line, even if the report then names none.
- If the checker rejects the trusted settings, or the last published ones at a start, all of its complaints are logged, with the name of any setting that they blame. They have no file or line, no differences follow them, and they don't go in rejected.txt.
- A line break or other control character in a file's name is escaped, in a report and in the comments of `--origins`.

### Starting and stopping
- If my files are rejected at a start and no settings are trusted, the service starts on the last published ones, so long as settings.conf is in a watcher's form. With `--trial` they get a whole trial, even if their last was cut short. These and the trusted settings are checked again first, and with nothing that passes, the watcher waits for good settings.
- A watcher's form is just sorted `name = value` lines, either with no comments or each under one that `--origins` could have written. Both are read with or without the option.
- The wait for the last watcher's service has no time limit, and that service is never signaled. Nothing is published meanwhile, and the files are read again afterward.
- The `stet-exec` process above the service keeps track of its workers. If that's killed too, only those that still have descriptor 10 open are waited for, and nothing stops them.
- The watcher exits with 2 if it can't start, and with 128 plus the signal's number if the service is killed. If it's told to stop, it ends by that signal. If it's killed, the service gets SIGTERM, and SIGKILL after `--stop-timeout`.

### The --out folder
- If a save or a signal fails, it's tried again every 2 s, whether it's for new values, for going back or for the comments of `--origins`. Those comments hold up nothing else, but the service doesn't start until settings can be published. Values that were published still get their signal if a bad edit comes meanwhile, once the checker passes them again.
- The watcher won't start in a folder that has a settings.conf, candidate.conf, rejected.txt or last-good.trials, unless a last-good.lock marks it as a watcher's.
- `--out` is resolved once, at the start. If it's later replaced by a folder that the watcher wouldn't start in, by one that another watcher is using, or by a link to any other folder, nothing is published until that's undone.
- If `--out` is emptied, removed or replaced, a running service only counts as the new folder's once its watcher has taken that, at the next reading, and if /proc shows it.
- If settings.conf is changed or removed, it's restored at the next rescan that finds good settings, with no signal. last-good.trials is restored at the next rescan.
- No settings file, nor any link on the way to one, may be in `--out`. A file there that my files lead to before the service is started, even through a pattern, a link or another file there, is *spared* until they've settled and lead into `--out` no more. It isn't changed or removed, though it may be made if it's missing.

  | If this is spared | Then |
  |-|-|
  | settings.conf | A start waits for good settings, unless the file already has the values to start on |
  | candidate.conf | The checker is never given another path, so a start waits for good settings, unless the file already has just the values to check |
  | rejected.txt | Reports are only logged, and are logged whole |
  | last-good.trials | A run without `--trial` only removes it once it's no longer spared. To a run with `--trial`, one that I wrote is a damaged record |

- If my files lead anywhere into `--out` at a start, settings.conf may be mine even if they don't lead to it. If it already has the values to start on, it's left as it is, with or without comments, until my files are accepted. If it isn't in a watcher's form, the start waits for good settings. Otherwise it's replaced, unless it's spared.

### Trials
- A service has ended once its own process has, but it's only started again when its workers have gone too. An end during the warm-up fails a trial too.
- Newer accepted values get a whole trial, and the replaced ones have neither passed nor failed. A comment, a rejected edit or a slow check neither ends nor extends a trial.
- A trial doesn't end while newer values are published and still owed their signal, since the health program would judge the wrong ones. One that has begun again, with no going back, doesn't end until the files have been read and checked once.
- A check that's under way is stopped for going back, and is done again afterward.
- Nothing is published, and no bar is reported, until last-good.trials is saved. A bar is saved before the trusted settings are checked, so it stays if the watcher is stopped or killed during that check. A pass counts even if it can't be saved at once.
- If last-good.trials is damaged, a run with `--trial` exits with 2 and doesn't wait, since it can't tell which values are barred. If there's none, settings.conf is trusted if it's in a watcher's form.
