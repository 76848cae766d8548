# Notes

## Rules that always hold
1. Once my save is noticed, no new request reaches the old server. On Linux, a save that has
   finished is noticed before any later request gets the server or a page about it.
2. No save is lost, and a failed build never gives me old code. A save that I make during a build is
   in the next version that I'm served, even if my build only compares times. The exceptions:
   - A save that's undone within 100 ms during a build doesn't count.
   - A `--restart-on` save during a build that fails doesn't build again.
   - I have to ignore my build's outputs. One that `--build-on` covers can't be told from a save, so it
     gets a new time too. Then make can miss any save during a build of a file that it's made from.
3. Each parked request gets exactly one response, even on timeout or shutdown.
4. Files that the build itself writes never trigger another build, if I name them with `--ignore` or
   no `--build-on` pattern matches them. Any other change of contents during a build counts as a save.
5. A request that the server is already working on gets to finish, within `--drain`, before the
   server is stopped.
6. When the command ends, it leaves no build or server running.
7. A path that I give as a pattern is either obeyed or refused, never accepted and then disregarded
   because of how I spelled it.
8. With `--build-on .`, every save of a file that isn't ignored is in the next version that I'm served.
   The exception is that I have to ignore my build's outputs, as in rule 2.
9. The command itself never changes what my files hold, and never creates or removes one. It only
   changes the time of a file that needs a build and has changed during one.
10. With `--live`, an open page ends up showing my last save, and never reloads twice for the same
    outcome, even if it came with a script of this command's. An outcome is that the new server is
    ready, or that there's an error to show.
11. A page keeps every byte that my server sent, and no other body is changed.
12. A page that's only waiting never starts, stops or holds up anything.
13. With `--skip-unchanged`, when nothing else is going on, saving a file as it was costs no build,
    restart or reload. But a save isn't skipped if a build or a request may have read its file half
    written, or it has changed under another name. The exception is that after another build, a source
    that was written during the earlier one is skipped again. With make, what was built from it half
    written then stays until that file really changes.
14. A request never gets 502 because the proxy took more connections than it could serve.

## Other rules
- `--ignore` wins over `--build-on`, which wins over `--restart-on`, which wins over `--reload-on`. A
  file that none matches needs nothing.
- The rules for a pattern's path also apply to each choice in its braces. So `{.,src}` covers every
  file, and `{src,../lib}`, `{src,~/lib}`, `{src,}` and `src/{,gen}/*.c` are refused.
- A slash goes after braces, as in `{build,dist}/`, and `{build/,dist/}` is refused. `src/**/` matches
  the folders below src, so it doesn't cover a file that's directly in src.
- A backslash doesn't hide a dot or a slash from those rules, and is refused in a leading `.` or `./`.
  `\~/src` and `~ann/src` name folders that are called `~` and `~ann`.
- Each set in a pattern matches a letter or its own text, whatever the others do. So `[id].[jt]s` covers
  [id].ts. What's inside is no wildcard, so `[*]` doesn't cover [id].
- .git and .hg are always ignored. So are files, but not folders, with the names that editors use:
  `*~`, `.#*`, `#*#`, `.*.sw?` and `4913`. .gitignore isn't read.
- Links aren't followed, so a change behind one isn't noticed. One to a file whose path is too long for
  the system, at about 4,096 bytes on Linux, may not be either.
- A pattern's link gets its warning even if it leads nowhere, or is ignored. Brackets are taken as
  written for that.
- Between builds, any event on a file counts, even `touch`, unless `--skip-unchanged` skips it. During a
  build only new contents count, and not if they're undone within 100 ms, or before the file is closed.
- A new time isn't a save, and costs no build or restart. New contents at that moment count as saved
  during the build. A time that's already in the future is kept. A symbolic link gets a new time of
  its own, and what it leads to doesn't. Hard links are one file, and share their time.
- The new time is this machine's at the end of the build, or up to 2 s later on a disk that rounds
  times down. So it isn't later than an output that's dated in the future. No time is set if the
  command is killed before the build has stopped, as by SIGKILL or a second Ctrl-C.
- After builds in a row that were outdated, there are pauses of 1, 5 and 10 s. A save in a pause
  starts the count of five again.
- If the system drops events between builds, as it does once thousands are waiting, every file counts
  as saved.
- Work begins once the files have been still for 50 ms, or after 2 s if they never are.
- A save doesn't interrupt a build. The build ends, its result is disregarded, and another begins.
- A failed build gives 500 until the next change, and even a change that only needs a restart then
  builds again.
- If the probe has no answer in 2 s, more are sent beside it, one at a time. An interim response, such
  as 103, isn't an answer.
- A server that ends by itself gives 502 with its output, and so does another program on its port,
  with a message. The next request or change tries again.
- At shutdown parked requests get 503, and the command ends by the signal that it got. It exits with
  2 for a bad command line, and with 1 if it can't listen, watch or run `sh`.
- A request that's cut off before its response begins gets 502. After that, its connection is ended,
  by a reset if the response has no length, so that a part can't pass for the whole.
- Once a server has gone, its clients get 2 s to read what it had sent, and are then disconnected.
- Each request is parked for a moment, while any saves before it are noticed. That counts toward
  `--hold`.
- Parked requests are released 2 ms apart.
- The proxy takes as many connections as its limits allow, such as 496 with 1,024 file descriptors.
  Any more wait to be accepted, and aren't parked yet. At shutdown, a request that hasn't been read
  gets no response. One that still finds no descriptor for the server waits for one, as an active request.
- WebSockets and event streams don't delay a restart, and end with the old server. A WebSocket also
  ends as soon as either side closes its half.
- A run without `--live` turns away the pages that an earlier run left open, for rule 12. Their
  `/.rebuild/wait?…` gets 404, and never reaches the server. Any other path does reach it.
- Each connection carries one HTTP/1.x request. A head of over about 256 KiB gets 400.
- A command gets no input. It's stopped by SIGTERM, and by SIGKILL 3 s later. Whatever it leaves in
  the background, such as a build daemon, is killed when it ends.
- Both commands' output and errors go to standard output. A page shows at least the first and the
  last 256 KiB.
- While nobody reads the output, as after Ctrl-S, parked requests still get their 504 or 503. Builds,
  restarts and the exit may be held up, and the command's own log lines may be dropped.

## Other rules, with `--live`
- A page request is a GET whose `Accept` names text/html, and whose `Sec-Fetch-Dest`, if any, is
  `document`. The server gets it with `Accept-Encoding: identity`, and with no range or condition.
- Its answer is a page if it's text/html, even an empty one, unless it's a 204, 205 or 304, or has a
  `Content-Disposition` other than `inline`. So are the command's own 500, 502, 503 and 504.
- A page that's cut off gets no script. But if it has neither a length nor chunks, a server that dies
  by itself can't be told from one that has finished.
- A page that's compressed anyway gets no script, and the terminal says so once in each run.
- Every response but a 1xx says `Cache-Control: no-store`, in place of the server's.
- A path that begins with `/.rebuild/`, with or without percent escapes, never reaches the server. It
  isn't parked, and gets 404 unless it's one of the script's.
- A page has the saves that had been noticed when its request left the gate. It reloads once a later
  one has had an outcome, even if another build has begun by the time that its script runs.
- A 504 page reloads at the first outcome after its request arrived. It doesn't when another try at a
  broken server fails too, since each reload would ask for one more try, against rule 12.
- A server that ends with no save, or that's started again by a request, reloads no page that has
  every save. Nor is it an outcome if such a try fails again, unless it's by a failed build. So
  a save during one more try at builds that never end, which looks like the build's own, reloads nothing.
- A `--reload-on` save reloads once such files have been still for 50 ms, or after 2 s if they never
  are. One that's made while there's an error shows at the next outcome.
- A script that comes in a frame or a compressed page isn't looked for, and may reload that once. If it's
  from another command, that's once for each of that command's saves.
- A page only tries to reload once. If I cancel that, it stays until I reload it myself.
- A waiting page keeps one WebSocket open, which counts among the proxy's connections. While it can't,
  as when the command is stopped, it asks twice a second.

## Other rules, with `--skip-unchanged`
- A save is only skipped while the server is ready. During a build or a restart, and while there's an
  error to show, it counts as it does without the option.
- A file is as it was if it has the same bytes and mode, and a link if it has the same target. Times,
  owners and ACLs don't matter. A pipe, a device or a file that can't be read always counts as changed.
- Before each build or restart, every file's time is looked at, which takes about 60 ms for 20,000. One
  that has got a new time with no event, or another name, has its next save count.
- Files are saved together until all that patterns cover have been still for 50 ms, with none half
  written. Only those that differ by then decide what's needed. So a file that's moved aside and
  written again at once is as it was, and a temporary file that has come and gone needs nothing.
- A file may stay half written for 2 s, or until a request has waited 400 ms for it. Then it counts as a
  change, despite rule 13, since it can't be told from a real save whose file is never closed.
- If they're never still, a file counts once it has differed for 2 s, or a request has waited 400 ms.
  So a `--reload-on` file that's never still can delay a build that long, and reload at each request.
- A request waits for the files that are being saved together, or for 50 ms if none of them differs.
  It waits until all of them have been read, for rule 1, so gigabytes at once take over half a second.
- Files that are saved together give one line, `rebuild: PATH is unchanged`, or none if one of them
  changed. It never names a file that has come and gone.
- The server is working on a request from when it's passed on until the proxy has read all of the
  response, or a stream's head. The last bytes then wait for the watch to be read, for 50 ms at most.
- A file that's found to differ, and is then put back by a rename, counts as half written meanwhile. So
  does one that only gets a new modification time, as by `touch -m`, which the system reports as a write.
  So does every file, if the system drops events.
- A source that's replaced by a rename during a build counts as written in it, and a touched one doesn't.
  If the system drops events during a build, every source does.
