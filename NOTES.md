# Notes

## Open questions
SPEC.md is a brief, so these were decided here. Each is the owner's to overrule.

- **What is the settings' format?** Lines of `name = value` and `include PATH`, where the last value of a name wins. Values are compared as they're written, so `8` and `"8"` differ.
- **Where does a relative include start, in a file that's reached by a link?** In the folder where the file really is. So a release's files include their own neighbors.
- **What if the settings are broken when the watcher starts?** The service starts on the last published settings, if the checker still passes them. Otherwise it waits for good ones.
- **What if the service exits?** The watcher exits with the same code, and leaves restarts to whatever started it.

## Rules that must always hold
1. My service only ever gets settings that passed my checker, and never part of a file.
2. My service is signaled when a value that it would see has changed, after that value is published, and at no other time. A comment or an overridden value doesn't count.
3. If I change any file or retarget any link on the way to one, it's noticed, even while the settings are broken.
4. A bad edit costs me nothing: the last good settings stay published, and the service keeps running.
5. When settings are rejected, I'm told the file and the line.
6. My service never gets a mix of two releases from one swap of a link.
7. The watcher never changes my own settings files.
