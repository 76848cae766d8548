# Notes

## Open question
**How should the command know which files the build writes?** SPEC.md says that they never trigger
another build, and also that requests wait for the version that includes every save. The system
reports that a file changed, but not who changed it, so a save during a build looks just like one
of the build's own writes. What's decided:

- A file that's under `--ignore`, or that no `--build-on` pattern matches, never triggers a build.
  That's the way to name what the build writes, and there the rule holds without exception.
- Nor does a file that the build rewrites with the contents that it already had.
- Any other change during a build is taken for a save, and costs one more build. Guessing the other
  way would serve old code.
- If that keeps happening, the builds stop, and a page names the file to ignore.

## Rules that always hold
1. Once my save is noticed, no new request reaches the old server.
2. No save is lost, even one that I make during a build, and a failed build never gives me old code.
3. Each parked request gets exactly one response, even on timeout or shutdown.
4. Files that the build itself writes never trigger another build (see the open question).
5. A request that the server is already working on gets to finish before the server is stopped.
6. When the command ends, it leaves no build or server running.
