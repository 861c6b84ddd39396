# Notes

## Open questions
SPEC.md is a brief, so these were decided here. Each is the owner's to overrule.

- **What is the settings' format?** Lines of `name = value` and `include PATH`, where the last value of a name wins. Values are compared as they're written, so `8` and `"8"` differ.
- **Where does a relative include start, in a file that's reached by a link?** In the folder where the file really is. So a release's files include their own neighbors.
- **What if the settings are broken when the watcher starts?** The service starts on the last published settings, if the checker still passes them and the file is still just sorted `name = value` lines. Otherwise it waits for good ones.
- **What if the service exits?** The watcher exits with the same code, and leaves restarts to whatever started it.
- **How large may a settings file be?** 64 MiB, so that including a log or a core dump by mistake is rejected and doesn't use up the memory. That goes for settings.conf too, when a restart falls back on it. There's no limit on all the files together.

## Rules that must always hold
1. My service only ever gets settings that passed my checker, and never part of a file.
2. My service is signaled when a value that it would see has changed, after that value is published, and at no other time. A comment or an overridden value doesn't count.
3. If I change any file or retarget any link on the way to one, it's noticed, even while the settings are broken.
4. A bad edit costs me nothing: the last good settings stay published, and the service keeps running.
5. When settings are rejected, I'm told the file and the line.
6. My service never gets a mix of two releases from one swap of a link.
7. The watcher never changes my own settings files.

## Other rules
- A value can't be empty, so write `""`. It has to be UTF-8 with no control characters, and its quotes have to close. A single quote only counts at its start.
- `include` and `include-optional` can't be names. Only the last name of a path may have `*` or `?`.
- A file may be included many times, but not by itself. An include has to lead to a regular file.
- `include-optional` doesn't excuse a link that leads nowhere, or a file that can't be read. A pattern may match nothing.
- A relative `--settings` path starts at `$PWD`, so the links that the shell took to get there are watched too.
- Settings are used once two readings agree that are `--settle` apart. After 20 that don't, they're reported as still changing, with what differed between the last two.
- A reading doesn't count if one of its files is written in place during it, or within 10 ms, even if that's only a comment. Where a path can't be watched, that's only known if the file is open just before or just after.
- Settings are rejected while one of their files is open for writing. For another user's file, that's only known from its creation and its writes, if they came since its folder was first watched, and for 30 s after the last. So a new hard link to another user's empty file waits 30 s.
- Changes that inotify doesn't report, such as a mount or an edit from another NFS client, are found within `--rescan`. If a path can't be watched, the settings are read every second.
- Settings that the checker rejected are checked again at each rescan, and whenever a file is touched. A report is only logged when it changes, and a long one is logged without its middle.
- A report lists the first 100 bad lines of each file.
- A checker that crashes, can't be run or outlasts `--check-timeout` rejects the settings. The first 1 MiB of its output is kept.
- A check that's under way isn't abandoned for a newer change, which is taken up next.
- If publishing or signaling fails, it's tried again every 2 s. Values that were published still get their signal if a bad edit comes meanwhile, once the checker passes them again. The service doesn't start until settings can be published.
- No settings file, nor any link on the way to one, may be in the `--out` folder. The watcher won't start in a folder whose settings.conf, candidate.conf or rejected.txt isn't a watcher's. A folder that has a last-good.lock counts as a watcher's.
- If `--out` is later replaced by such a folder, by one that another watcher is using, or by a link to any other folder, nothing is published until that's undone.
- `--out` is resolved once, at the start. If its settings.conf is changed or removed, it's restored at the next rescan that finds good settings, with no signal.
- The watcher exits with 2 if it can't start, and with 128 plus the signal's number if the service is killed. If it's told to stop, it ends by that signal.
- If the watcher is killed, the service gets SIGTERM, and SIGKILL after `--stop-timeout`.
