# Reviews

## 2027-01-06, of b84e72b
I tried the built program on a real kernel:
- The ticket's `show` and going-back cases, and adding and dropping `--origins` between runs.
- File and `--out` names with line breaks, invalid bytes or 3,000 characters, odd service arguments, and odd quotes, line ends and patterns.
- Checkers that flood, hang, leave a child or word their complaints in other ways, and workers that outlive the service.
- Links and my own files in `--out`, removing `--out`, and removing the working folder.
- Restarts on a 64 MiB value, on 80 MB of settings and on 5,000,000 values.
- 100 s of link swaps with `--trial --origins` and 35 kills of the watcher. None of the 252 loads had mixed releases, rejected values or a wrong comment, and no barred set was loaded again.

I didn't try a full disk, a power cut or another user's files. D below is the real path of the folder.

### Bugs, worst first
**1. Under `nohup`, SIGHUP lifts no bar, and nothing says so.**
- Input: app.conf has `a = 1`, and the health program is `[ ! -e down ]`. Start `nohup last-good run --settings app.conf --check ./check --out out --warm-up 300ms --trial 500ms --health ./health ./service &`, and let the settings pass. Create `down` and write `a = 2`, which fails its trial. Remove `down`, and send the watcher SIGHUP.
- Right answer: the bar is lifted, and the service loads `a = 2`. README.md and the report itself both say to send SIGHUP, and it works without `nohup`.
- What it did: nothing, for three SIGHUPs and for one more after a restart under `nohup`. Nothing was logged, the service stayed on `a = 1`, and rejected.txt still said "To try these values again, send the watcher SIGHUP."

**2. A number that follows the file's name in a complaint is taken for a line, so the report names an innocent line and leaves out the guilty one.**
- Input: app.conf has `host = a`, `mode = ok` and `include site.conf`. With the watcher running, site.conf goes from `port = 80` to `port = 1`. The checker rejects that with `echo "$1: 1 error found"; exit 1`.
- Right answer: the checker's words, and `D/site.conf:1: port has changed`. The complaint has none of README.md's four forms, so it blames no line, and the report should list the lines that differ (rule 5).
- What it did: the report's only line under the reason was `D/app.conf:1: host: error found`. Likewise, `checking $1: 2 settings are wrong` blamed `mode`. `port: in $1, 1 is too low` blamed `host`, though it has README.md's form `NAME: why`.

**3. Many patterns in one large folder take minutes.**
- Input: app.conf has `include s/*.conf`. For N from 0 to 9999, s/N.conf has `include ../c/N-*.conf`, and c/N-a.conf has `cN = 1`.
- Right answer: a few seconds. With `include ../c/N-a.conf`, the same files take 0.3 s to show, and an edit reaches the service in 1.5 s.
- What it did: `show` took 57 s, the service started after 91 s, and an edit took 100 s to reach it. With 5,000 sites those were 10 s, 21 s and 25 s.

### For the owner to decide
I saw each of these. The notes allow them or say nothing, but they could hurt a user.

1. **A file of yours in a used `--out` folder can be overwritten, despite rule 7.** After one run, I wrote out/candidate.conf by hand and included it. The next start refused the include, and then replaced that file with the last good values. With `--trial`, the same happened to a hand-written out/settings.conf that had just `mine = 1`.
2. **Single quotes inside a value don't protect a `#`, and the value is cut with no warning.** `x = ['a # b', 'c']` gives `x = ['a`, and `x = sh -c 'echo a #b'` gives `x = sh -c 'echo a`. README.md says only that a comment begins "outside quotes".
3. **A pattern with `[0-9]` or `{a,b}` silently includes nothing.** `include d/[0-9]*.conf` skipped d/1.conf, and `show` exited with 0.
4. **There may be no last good settings to start on.** If `--out` is emptied while your files are rejected, the running watcher doesn't restore settings.conf, and a restart waits with no service. Without `--trial`, it also waits if settings.conf is over 64 MiB, as it was from two accepted files of 40 MB.
5. **A settings.conf that's removed comes back private.** Its `chmod` and `chgrp` are lost, which would lock out a service that runs as another user.
6. **A relative `--check` stays in the old release, though a relative `--settings` follows the link.** I started in `cur` with `--check ./check`, swapped `cur` and removed the old release. The new settings were rejected with "the checker couldn't be run".
7. **An old comment can pass for a current one.** If your files lead into `--out` at a start, the service loaded `# D/app.conf:1` above `a = 1` when that line had become `a = 9`, even without `--origins`. This is the second open question in NOTES.md.
8. **One file within the 64 MiB limit can take gigabytes.** With `--trial --origins`, 5,000,000 short values took 3.5 GB, and 4.9 GB at a restart.

### What's called proved
I put these six slips in one scratch copy, and `stet prove` still passed. README.md now calls those jobs only tested.
- A pass drops every bar.
- Lifting the bars drops the trusted settings.
- Most failed trials bar nothing.
- The main loop acts on files that haven't settled.
- A reading stops at a bad line, and so misses other includes.
- `--origins` does the opposite of what's asked.

## 2027-01-06, second review, of d9fb00c
The code is the same, so I looked elsewhere, and didn't try the findings above again. These went right in the built program:
- 2,000 releases by Kubernetes-style `..data` links and by exchanging folders. None of the 1,908 loads mixed the two sides of a swap, and no descriptors, watches or children piled up.
- Link loops, dangling links that are mended, writes through a hard link, and a chain of 30,000 files that each include the next twice (0.5 s).
- A start with SIGCHLD ignored or the standard streams closed, the service's environment and umask, and keeping the owner and ACL of settings.conf.
- Saves that fail under a limit on file size, an empty trusted set, several SIGHUPs just before a failure, and one watcher as the service of another.

I also tried files that are written in pieces, restarts while the service is stopping, failures around going back, and closing the terminal, which gave what's below. I didn't try a really full disk, a power cut or running as any user but root.

### Bugs, worst first
**1. Part of a file reaches the service, though the file never stays the same for `--settle`.**
- Input: app.conf has `auth = off` and `include site.conf`, and site.conf has `auth = on`. The checker accepts both values. With the watcher running on `--settle 1s`, rewrite site.conf:
  ```sh
  : > site.conf
  for i in $(seq 20); do echo "# note $i" >> site.conf; sleep 0.1; done
  echo 'auth = on' >> site.conf
  ```
- Right answer: no reload. The file grew every 0.1 s, and `--help` calls `--settle` "how long the files have to stay the same". Rule 1 says "never part of a file", and in the end only comments were added. NOTES.md's weaker "two readings agree" is met, but only if it means their values.
- What it did: the service was signaled and loaded `auth = off`, and then `auth = on` again, with no warning, in 5 tries of 5. The default `--settle` did the same in 3 of 3, when the first six lines came 80 ms apart and repeated values from app.conf. If each line changes a value, it rightly waits for the end.

**2. A restart after a kill runs two copies of the service, which can bar good values and leave no service.**
- Input: the service listens on a port, and takes 3 s to exit after SIGTERM. Run with `--trial 2s --warm-up 400ms`, and let `a = 1` pass. Write `a = 2`. During its trial, kill the watcher by SIGKILL, and start it again 1 s later, as a supervisor would.
- Right answer: one service at a time for an `--out` folder, and no bar on `a = 2`. README.md says that stopping the watcher fails nothing. It also says that any failure counts against the values, but the watcher caused this one.
- What it did: it started a service while the old one was still within its `--stop-timeout`. That failed with "Address already in use", so `a = 2` was barred. The service on the trusted settings failed likewise, and the watcher exited with 1. A later start still refused `a = 2`. Two Ctrl-Cs and a restart also gave two services at once, without `--trial`.

**3. When the checker rejects the trusted settings, the log names a line that now has something else.**
- Input: the checker prints `cert: no such file` and exits with 1 if that file is missing. With `--trial 1s`, let app.conf pass with `cert = old.pem` and `port = 80`. Rewrite it as `port = crash` and `cert = new.pem`, in that order, and remove old.pem. new.pem exists, and the service exits on `crash`.
- Right answer: the complaint is about the trusted `cert = old.pem`, which no line of app.conf has now. So it should name none of them, or say that the line is from an earlier version.
- What it did: under "can't go back to the trusted settings", it logged `D/app.conf:1: cert: no such file`. That line is `port = crash`, and the file's own `cert` is good. In another run, where the checker printed nothing, the trusted `a = 1` was logged as `D/app.conf:1: a is new`.

**4. The report drops the start of a complaint.**
- Input: the checker rejects `a = 1` with `echo "$1:1: ',' expected"`, which has README.md's form `PATH:3: why`.
- Right answer: `D/app.conf:1: a: ',' expected`, as it gives for `1: ',' expected`.
- What it did: `D/app.conf:1: a: expected`. Likewise, `':' is not allowed` became `a: is not allowed`, which says something else, and `"http" is not a number` became `http" is not a number`.

### For the owner to decide
I saw each of these. The notes allow them or say nothing, but they could hurt a user.

1. **Closing the watcher's terminal lifts every bar,** since that sends SIGHUP. The service loaded the barred values and crashed again, though nobody had asked for that (rule 8). `nohup` has the first review's bug 1.
2. **Nothing protects the service once it's back on the trusted values.** With a value that kills it 2 s after loading, I undid my edit after 1 s. That ended the trial, so the watcher exited with the service, and didn't start it again. And a service that hung on bad values stayed hung after "went back to the trusted settings", with no further health check.
3. **Values can become trusted without being loaded.** With no `--health`, a service that was paused by SIGSTOP passed a whole trial of `a = crash`. It crashed when it resumed, and the good values were no longer kept.
4. **Removing an old release can take away both the way back and the bar.** After bug 3, a restart loaded `port = crash` and exited again. With app.conf broken too, it waited with no service, and didn't log that the checker had rejected the trusted settings.
5. **A crash is forgotten if the watcher is stopped while the service's workers linger.** The service exited with 3 in its trial, I sent the watcher SIGTERM over a second later, and nothing was barred.
6. **A harmless warning hides the line at fault.** I removed `key`, and the checker printed `old: is deprecated` and `key: is required`. The only line that the report named was that of `old`.
7. **A log that nobody reads stalls the watcher.** With its standard error on a full pipe, an edit wasn't taken up, and SIGTERM took 16 s with `--stop-timeout 1s`.
8. **An include can silently give the wrong files.** With `include d/*`, an editor's backup d/a~ overrides d/a. `include d/*.conf;` and `include-optional d/a d/2-a` include nothing, and `show` exits with 0.
9. **A health script with no `#!` line isn't refused at the start.** It fails the next good values, which are barred.
