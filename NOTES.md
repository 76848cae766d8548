# Notes

## Rules that always hold
1. Once my save is noticed, no new request reaches the old server. On Linux, a save that has
   finished is noticed before any later request gets the server or a page about it.
2. No save is lost, and a failed build never gives me old code. With `--build-on .`, that goes for every
   file that isn't ignored. A save that I make during a build is in the next version that I'm served,
   even if my build only compares times. I have to ignore my build's outputs, and README.md lists the
   other exceptions under "When you can still see old code".
3. Each parked request gets exactly one response, even on timeout or shutdown.
4. Files that the build itself writes never trigger another build, if I name them with `--ignore` or
   no `--build-on` pattern matches them. Any other change of contents during a build counts as a save.
5. A request that the server is already working on gets to finish, within `--drain`, before the
   server is stopped.
6. When the command ends, it leaves no build or server running.
7. A path that I give as a pattern is either obeyed or refused, never accepted and then disregarded
   because of how I spelled it.
8. A request never gets 502 because the proxy took more connections than it could serve.
9. The command itself never changes what my files hold, and never creates or removes one. It only
   changes the time of a file that needs a build and has changed during one.
10. With `--live`, an open page ends up showing my last save, and never reloads twice for the same
    outcome, even if it came with a script of this command's. An outcome is that the new server is
    ready, or that there's an error to show.
11. A page keeps every byte that my server sent, and no other body is changed.
12. A page that's only waiting never starts, stops or holds up anything.
13. With `--skip-unchanged`, when nothing else is going on, saving a file as it was costs no build,
    restart or reload. But a save isn't skipped if a build or a request may have read its file half
    written, or it has changed under another name. The exception is that after another build, a source
    that was written during the earlier one is skipped again. With make, what was built from it half
    written then stays until that file really changes.

## Other rules
### Patterns
- The rules for a pattern's path also apply to each choice in its braces. So `{.,src}` covers every
  file, and `{src,../lib}`, `{src,~/lib}`, `{src,}` and `src/{,gen}/*.c` are refused.
- A slash goes after braces, as in `{build,dist}/`, and `{build/,dist/}` is refused. `src/**/` matches
  the folders below src, so it doesn't cover a file that's directly in src.
- A backslash doesn't hide a dot or a slash from those rules, and is refused in a leading `.` or `./`.
  `\~/src` and `~ann/src` name folders that are called `~` and `~ann`.
- Each set in a pattern matches a letter or its own text, whatever the others do. So `[id].[jt]s` covers
  [id].ts. What's inside is no wildcard, so `[*]` doesn't cover [id].
- A pattern's link gets its warning even if it leads nowhere, or is ignored. Brackets are taken as
  written for that.

### Saves and builds
- Between builds, any event on a file counts, even `touch`, unless `--skip-unchanged` skips it. If the
  system drops events, as it does once thousands are waiting, every file counts as saved.
- A build, a restart or a reload begins once its files have been still for 50 ms, or after 2 s if they
  never are.
- A save doesn't interrupt a build. The build ends, its result is disregarded, and another begins.
- After builds in a row that were outdated, there are pauses of 1, 5 and 10 s. A save in a pause
  starts the count of five again.
- A failed build gives 500 until the next change, and even a change that only needs a restart then
  builds again.
- A source's new time is this machine's at the end of the build, or up to 2 s later on a disk that rounds
  times down. A time that's already in the future is kept. A symbolic link gets a new time of its own,
  and what it leads to doesn't. Hard links are one file, and share their time.
- A new time isn't a save, and costs no build or restart. New contents at that moment count as saved
  during the build.

### The commands
- If the probe has no answer in 2 s, more are sent beside it, one at a time. An interim response, such
  as 103, isn't an answer.
- A server that ends by itself gives 502 with its output, and so does another program on its port,
  with a message. The next request or change tries again.
- A command gets no input. It's stopped by SIGTERM, and by SIGKILL 3 s later. Whatever it leaves in
  the background, such as a build daemon, is killed when it ends.
- Both commands' output and errors go to standard output. A page shows at least the first and the
  last 256 KiB.
- While nobody reads the output, as after Ctrl-S, parked requests still get their 504 or 503. Builds,
  restarts and the exit may be held up, and the command's own log lines may be dropped.
- At shutdown parked requests get 503, and one that hasn't been read gets no response. The command ends
  by the signal that it got. It exits with 2 for a bad command line, and with 1 if it can't listen,
  watch or run `sh`.

### Requests
- Each connection carries one HTTP/1.x request. A head of over about 256 KiB gets 400.
- Each request is parked for a moment, while any saves before it are noticed. That counts toward
  `--hold`. Parked requests are released 2 ms apart.
- A connection that waits to be accepted isn't parked yet. A request that finds no descriptor for the
  server waits for one, as an active request.
- A request that's cut off before its response begins gets 502. After that, its connection is ended,
  by a reset if the response has no length, so that a part can't pass for the whole.
- Once a server has gone, its clients get 2 s to read what it had sent, and are then disconnected.
- WebSockets and event streams end with the old server. A WebSocket also ends as soon as either side
  closes its half.
- A run without `--live` turns away the pages that an earlier run left open, for rule 12. Their
  `/.rebuild/wait?…` gets 404, and is the only path that doesn't reach the server.

### With `--live`
- A page request is a GET whose `Accept` names text/html, and whose `Sec-Fetch-Dest`, if any, is
  `document`. The server gets it with `Accept-Encoding: identity`, and with no range or condition.
- Its answer is a page if it's text/html, even an empty one, unless it's a 204, 205 or 304, or has a
  `Content-Disposition` other than `inline`. So are the command's own 500, 502, 503 and 504.
- If a page has neither a length nor chunks, a server that dies by itself can't be told from one that
  has finished, so the page gets its script.
- If a page is compressed anyway, the terminal says so once in each run.
- `Cache-Control: no-store` takes the place of the server's, in every response but a 1xx.
- A path under `/.rebuild/`, with or without percent escapes, gets 404 unless it's one of the script's.
- A page has the saves that had been noticed when its request left the gate. It reloads once a later
  one has had an outcome, even if another build has begun by the time that its script runs.
- A 504 page reloads at the first outcome after its request arrived.
- A server that ends with no save, or that's started again by a request, reloads no page that has
  every save. If such a try fails again, that's no outcome, even for a 504 page, unless it's by a failed
  build. Otherwise each reload would ask for one more try, against rule 12. So a save during one more
  try at builds that never end, which looks like the build's own, reloads nothing.
- A `--reload-on` save that's made while there's an error shows at the next outcome.
- A script that comes in a frame or a compressed page isn't looked for, and may reload that once. If it's
  from another command, that's once for each of that command's saves.
- A page only tries to reload once. If I cancel that, it stays until I reload it myself.
- A waiting page keeps one WebSocket open, which counts among the proxy's connections. While it can't,
  as when the command is stopped, it asks twice a second.

### With `--skip-unchanged`
- Times, owners and ACLs don't matter to whether a file is as it was. A pipe, a device or a file that
  can't be read always counts as changed.
- Before each build or restart, every file's time is looked at, which takes about 60 ms for 20,000. One
  that has got a new time with no event, or another name, has its next save count.
- Files are saved together until all that patterns cover have been still for 50 ms, with none half
  written. So a file that's moved aside and written again at once is as it was, and a temporary file
  that has come and gone needs nothing.
- If they're never still, a file counts once it has differed for 2 s, or a request has waited 400 ms.
  That's despite rule 13 if it's only half written, since it can't be told from a real save whose file is
  never closed. So a `--reload-on` file that's never still can delay a build that long, and reload at
  each request.
- A request waits for the files that are being saved together, or for 50 ms if none of them differs.
  It waits until all of them have been read, for rule 1.
- Files that are saved together give one `is unchanged` line, or none if one of them changed. It never
  names a file that has come and gone.
- The server is working on a request from when it's passed on until the proxy has read all of the
  response, or a stream's head. The last bytes then wait for the watch to be read, for 50 ms at most.
- A file that's found to differ, and is then put back by a rename, counts as half written meanwhile. So
  does one that only gets a new modification time, as by `touch -m`, which the system reports as a write.
- A source that's replaced by a rename during a build counts as written in it, and a touched one doesn't.
- If the system drops events, every file counts as half written meanwhile, and during a build every
  source counts as written in it.
