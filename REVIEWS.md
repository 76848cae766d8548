# Reviews

## 2027-01-07, of f8da4f2
A second review, of what the one below didn't try. Three bugs, and eight gaps for the owner to decide.
The code hasn't changed since that review, so its bug and its gaps are still open.

### Bug 1: the command's own new times lose a save, and make never picks it up
**Input.** x.def holds `x1`, and y.def holds `y1`. The server reads `app` when it starts, and answers with
that. The options are `--build make --build-on '*.c' --build-on '*.def'`, and this is the Makefile:

    app: gen.c
    	sleep 1; cat gen.c > app
    gen.c: x.def y.def
    	t=$$(cat x.def y.def); sleep .5; echo $$t > gen.c

Once the server is ready, run one of these lines, and make a request. The `touch` stands for a formatter
or a `git checkout` that writes the generated file too.

    touch gen.c; sleep .01; printf x2 > x.def; sleep 1; printf y2 > y.def
    touch gen.c; sleep .01; printf x2 > x.def; sleep .3; printf x3 > x.def

**Right answer.** `x2y2` for the first line, and `x3y1` for the second, by rule 2 in NOTES.md. gen.c isn't
ignored, but that rule's exception is only for a save from before the output was made. In the first line,
y.def is saved after that, and two runs of make by hand give `x2y2`. The second line is "a second save of
a file that led to the build", which the rule calls safe.

**What it did.** Both served `x2y1`, in three runs of three, and the terminal said `ready`. After the first
line, gen.c had been given a time 1 µs later than y.def's. The old code stays: saving another source
doesn't mend it, and `make` by hand says that `app` is up to date. Without the `touch`, or with
`--ignore gen.c`, both answers are right.

### Bug 2: with `--live`, a page that already has a script reloads without end
**Input.** Run a back end with `--live`. In another folder and on other ports, run a front end with
`--live`, whose server passes requests on to the back end's `--port`, as a development proxy does. Open
one page of the front end, and save nothing.

One command is enough too. Run `--run 'python3 -m http.server $PORT' --live --reload-on '*.html'`, keep a
copy of a page as it was served, and open /copy.html:

    curl -H 'Accept: text/html' http://127.0.0.1:8080/ > copy.html

**Right answer.** The page loads, and reloads once at most. Rule 10 says that it never reloads twice for
the same outcome, and there was no new outcome.

**What it did.** The page had two script elements, and the one that it came with reloaded it at once, every
time. That was 421 loads in 3 s with two commands, and 502 with the copy. The terminal said nothing. The
tab was a stand-in in Node, which ran the scripts just as they were served.

### Bug 3: with few file descriptors, a healthy server's requests get 502
**Input.** After `ulimit -n 1024`, which sets the hard limit too, start with a build that takes 2 s, and a
server that takes 2 s for each request but can answer them all at once. Send 600 requests during the build.

**Right answer.** 600 answers from the server. NOTES.md says that the proxy takes 512 connections with
1,024 descriptors, and that any more wait to be accepted.

**What it did.** About 100 got "The server didn't respond", and so did 6 of 512. The terminal did say that
the limit had been reached. With 500 requests, or a higher hard limit, every one was answered.

### For the owner to decide
I saw all eight. The first two serve old code with no warning, though README.md opens with "you won't see
old code". Those two come from make and Python themselves.

1. **Putting back an older file between builds is lost on make.** Run `cp a.c a.bak`, save a change to a.c,
   wait for the server, and run `mv a.bak a.c`. There's a build and a restart, but the change is still
   served. A file that's put back during a build gets a new time, and works. Should this one too?
2. **Python can miss the second of two quick saves.** With `--restart-on '*.py'`, I saved an imported module
   twice within one second of the clock, at the same size. The server was restarted for each, but went on
   running the first, since its .pyc looked fresh. An editor that saves by itself could do that.
3. **A server that calls its own API through the proxy waits for itself.** If a save falls between a page's
   request and that call, everything waits for all of `--drain`, and the page gets 502. If the `--probe`
   page makes such a call, a request gets 504 after `--hold`, and only then is the server ready.
4. **A build that asks a question on the terminal hangs, and nothing says why.** With
   `--build 'read x < /dev/tty'`, as for a passphrase, typing an answer does nothing, and requests get 504.
   NOTES.md only says that a command gets no input.
5. **Some responses that curl accepts become a 502 that doesn't say what's wrong:** one with a folded header
   line, a space before a header's colon, or both `Content-Length` and `Transfer-Encoding`. HTTP lets a
   proxy refuse the first and the last, and neither README.md nor NOTES.md names any of them.
6. **A folder's permissions don't count as a change.** After a build has failed because of `chmod 644 lib`,
   `chmod 755 lib` leaves the 500 page until the next save.
7. **`--restart-on .git/HEAD` is accepted, and does nothing.** NOTES.md says that .git is always ignored,
   but there's no refusal or warning for a pattern that can never count.
8. **Temporary folders slow every request in a large project.** While a program made and removed an empty
   folder that no pattern covers, up to 1,000 times a second, a request took up to 0.4 s among 20,000
   sources, and 1.5 s among 100,000. At 100 times a second, it was 0.15 s at most.

### What I tried, and found right
- src/reload.js itself, in Node. It reloaded once each for a build, an error, its mending and a stylesheet.
- Real tools: `go build`, `go run`, `npm start` and make, and saves by Vim, gofmt, `sed -i`, `git stash`,
  mmap and O_TMPFILE. With `--skip-unchanged`, the saves that changed nothing were skipped.
- Files and folders that can't be read, at the start and later, and that then become readable.
- SIGQUIT, SIGKILL, SIGHUP, nohup, Ctrl-Z and `fg`, a server script with `trap 'kill 0' EXIT`, and the
  signals, limits and variables that the commands inherit.
- A 504 and a 503 on time while a 30 GB source was being read, the shortest and longest time limits, and
  compiler messages with HTML, broken escapes and bytes that aren't UTF-8.
- 300 rebuilds and 30,000 requests, with no old answer, and no growth in memory or descriptors.
- 3,000 requests from 50 clients to a server that always crashes, and a server that exits as it answers.

I didn't try a real browser, a Mac, running out of watches, or a machine where localhost is also ::1.

## 2027-01-07, of 52591d6
One bug, and seven gaps for the owner to decide. Unless it says otherwise, each run below has

    --skip-unchanged --live --build 'cat a.c > app' --build-on '*.c' --restart-on '*.ini' --reload-on '*.css'

and a server that reads `app` when it starts, and answers with that.

### Bug: a real change to a file with two names is skipped, and old code is served
**Input.** a.c holds `one`, and lib/b.c is a hard link to it (`ln a.c lib/b.c`). Start the command, and
wait until the server is ready before each step.

1. `printf two > a.c`. There's a build, and a request gets `two`.
2. `printf one > lib/b.c`, and make a request.

**Right answer.** A build, and `one`, as without `--skip-unchanged`. Step 2 changed the bytes of lib/b.c
from `two` to `one`, so it didn't leave the file as it was. NOTES.md says that no save is lost (rule 2),
and that hard links are one file.

**What it did.** It said `rebuild: lib/b.c is unchanged`, and the same server went on answering `two`,
though no file holds that. `touch lib/b.c` is skipped too. The same happens with two `.ini` names.

It also happens if the second name is outside the project. With `ln a.c ../out`, write `two` to ../out,
and change some other `.c` file, so that the server is built with `two`. Then `printf one > a.c` is
skipped, and the answer stays `two`. Without the option it's `one`.

### For the owner to decide
Each of the first six is named in README.md or NOTES.md. I saw all seven.

1. **A build that reads a half-written file counts, and saving again no longer mends it.** With
   `--build 'sleep .3; cat a.c > app; sleep .5'`, run
   `printf two > a.c; sleep .2; (sleep .4; printf two) > a.c`, as a formatter might after a save. The
   page is empty, with no warning. `touch a.c` mends that without `--skip-unchanged`, but with it, that
   and saving a.c again are both skipped. The same goes for a save that's undone within 100 ms.
   README.md and rule 2 only give the 100 ms. That an open file may stay empty for any time is only
   under "Other rules" in NOTES.md. Should a file that was written during a build be skipped afterwards?
2. **One request during a parallel formatter's run costs a build and a restart.** I rewrote 150 files as
   they were, four at a time, each empty for about 70 ms, as `formatter > file` leaves it. With no
   request, all were skipped. With one, the terminal said `lib/130.c changed`, the request waited 2.6 s,
   and the server was restarted, in three runs of three. One file at a time was fine. NOTES.md allows
   this ("If they're never still"), but README.md and open question 1 speak only of a file that itself
   stays half written for 400 ms, and none did.
3. **Many small files can delay a request by more than half a second,** and not only gigabytes (open
   question 2). Among 100,000 sources of 700 bytes, touching 22,000 (15 MB) delayed one by 1.6 s.
   Touching all of a project's 20,000 delayed one by 0.3 s.
4. **Files that the build writes do trigger builds unless they're ignored,** though SPEC.md says never.
   A generated gen.c cost a second build. With a time stamp in it, the first request got the 500 page
   after 16 s. The terminal does name the file, and says to ignore it.
5. **Mending a `--restart-on` file during a build that fails leaves the 500 page,** until the next save.
6. **A change through a link isn't noticed.** That includes a hard link from outside the project, as in
   the write to ../out above, and README.md doesn't say that it means those too.
7. **A path with square brackets is accepted, and then doesn't cover its file.** With
   `--restart-on 'app/[id]/page.tsx'`, a save of that file restarts nothing. The brackets are taken for a
   set of letters, and `app/\[id\]` works. That's usual for patterns, but README.md doesn't say so, such
   folders are common in web projects, and rule 7 says that a path is either obeyed or refused.

### What I tried, and found right
- 2,160 random bursts on real files, two thirds with `--skip-unchanged`: writes, renames, modes, symbolic
  links, and folders that were moved in, moved out, exchanged or removed. The request after each got the
  current files, and with the option, no burst that changed nothing cost a restart.
- File names with newlines, escapes, backslashes and bytes that aren't UTF-8, 30 pairs of a pattern and a
  path, a repository inside another, `git checkout`, and moving and removing 100,000 sources.
- Whether a page is told to reload, after 11 kinds of save. No browser ran src/reload.js.
- Chunks with extensions and trailers, bare line feeds, a 103, a body that's cut short, a 413 during a
  20 MB upload, and a server that dies in the middle of a request.
- Ctrl-C with 10 requests active and 300 parked. The 10 finished, and each of the 300 got one 503.

I didn't try a Mac, files that can't be read, or a machine where localhost is also ::1.
