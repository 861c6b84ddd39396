# Reviews

## 2027-01-06, of b84e72b
I tried the built program on a real kernel:
- The ticket's `show` and going-back cases, and adding and dropping `--origins` between runs.
- File and `--out` names with line breaks, invalid bytes or 3,000 characters, odd service arguments, and odd quotes, line ends and patterns.
- Checkers that flood, hang, leave a child or word their complaints in other ways, and workers that outlive the service.
- Links and my own files in `--out`, removing `--out`, and removing the working folder.
- Restarts on a 64 MiB value, on 80 MB of settings and on 5,000,000 values.
- 100 s of link swaps with `--trial --origins` and 35 kills of the watcher. None of the 252 loads had mixed releases, rejected values or a wrong comment, and no barred set was loaded again.

I didn't try a full disk, a power cut or another user's files. D below is the real path of the folder.

### Bugs, worst first
**1. Under `nohup`, SIGHUP lifts no bar, and nothing says so.**
- Input: app.conf has `a = 1`, and the health program is `[ ! -e down ]`. Start `nohup last-good run --settings app.conf --check ./check --out out --warm-up 300ms --trial 500ms --health ./health ./service &`, and let the settings pass. Create `down` and write `a = 2`, which fails its trial. Remove `down`, and send the watcher SIGHUP.
- Right answer: the bar is lifted, and the service loads `a = 2`. README.md and the report itself both say to send SIGHUP, and it works without `nohup`.
- What it did: nothing, for three SIGHUPs and for one more after a restart under `nohup`. Nothing was logged, the service stayed on `a = 1`, and rejected.txt still said "To try these values again, send the watcher SIGHUP."

**2. A number that follows the file's name in a complaint is taken for a line, so the report names an innocent line and leaves out the guilty one.**
- Input: app.conf has `host = a`, `mode = ok` and `include site.conf`. With the watcher running, site.conf goes from `port = 80` to `port = 1`. The checker rejects that with `echo "$1: 1 error found"; exit 1`.
- Right answer: the checker's words, and `D/site.conf:1: port has changed`. The complaint has none of README.md's four forms, so it blames no line, and the report should list the lines that differ (rule 5).
- What it did: the report's only line under the reason was `D/app.conf:1: host: error found`. Likewise, `checking $1: 2 settings are wrong` blamed `mode`. `port: in $1, 1 is too low` blamed `host`, though it has README.md's form `NAME: why`.

**3. Many patterns in one large folder take minutes.**
- Input: app.conf has `include s/*.conf`. For N from 0 to 9999, s/N.conf has `include ../c/N-*.conf`, and c/N-a.conf has `cN = 1`.
- Right answer: a few seconds. With `include ../c/N-a.conf`, the same files take 0.3 s to show, and an edit reaches the service in 1.5 s.
- What it did: `show` took 57 s, the service started after 91 s, and an edit took 100 s to reach it. With 5,000 sites those were 10 s, 21 s and 25 s.

### For the owner to decide
I saw each of these. The notes allow them or say nothing, but they could hurt a user.

1. **A file of yours in a used `--out` folder can be overwritten, despite rule 7.** After one run, I wrote out/candidate.conf by hand and included it. The next start refused the include, and then replaced that file with the last good values. With `--trial`, the same happened to a hand-written out/settings.conf that had just `mine = 1`.
2. **Single quotes inside a value don't protect a `#`, and the value is cut with no warning.** `x = ['a # b', 'c']` gives `x = ['a`, and `x = sh -c 'echo a #b'` gives `x = sh -c 'echo a`. README.md says only that a comment begins "outside quotes".
3. **A pattern with `[0-9]` or `{a,b}` silently includes nothing.** `include d/[0-9]*.conf` skipped d/1.conf, and `show` exited with 0.
4. **There may be no last good settings to start on.** If `--out` is emptied while your files are rejected, the running watcher doesn't restore settings.conf, and a restart waits with no service. Without `--trial`, it also waits if settings.conf is over 64 MiB, as it was from two accepted files of 40 MB.
5. **A settings.conf that's removed comes back private.** Its `chmod` and `chgrp` are lost, which would lock out a service that runs as another user.
6. **A relative `--check` stays in the old release, though a relative `--settings` follows the link.** I started in `cur` with `--check ./check`, swapped `cur` and removed the old release. The new settings were rejected with "the checker couldn't be run".
7. **An old comment can pass for a current one.** If your files lead into `--out` at a start, the service loaded `# D/app.conf:1` above `a = 1` when that line had become `a = 9`, even without `--origins`. This is the second open question in NOTES.md.
8. **One file within the 64 MiB limit can take gigabytes.** With `--trial --origins`, 5,000,000 short values took 3.5 GB, and 4.9 GB at a restart.

### What's called proved
I put these six slips in one scratch copy, and `stet prove` still passed. README.md now calls those jobs only tested.
- A pass drops every bar.
- Lifting the bars drops the trusted settings.
- Most failed trials bar nothing.
- The main loop acts on files that haven't settled.
- A reading stops at a bad line, and so misses other includes.
- `--origins` does the opposite of what's asked.
