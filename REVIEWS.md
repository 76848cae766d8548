# Reviews

## 2027-01-07, of 52591d6
One bug, and seven gaps for the owner to decide. Unless it says otherwise, each run below has

    --skip-unchanged --live --build 'cat a.c > app' --build-on '*.c' --restart-on '*.ini' --reload-on '*.css'

and a server that reads `app` when it starts, and answers with that.

### Bug: a real change to a file with two names is skipped, and old code is served
**Input.** a.c holds `one`, and lib/b.c is a hard link to it (`ln a.c lib/b.c`). Start the command, and
wait until the server is ready before each step.

1. `printf two > a.c`. There's a build, and a request gets `two`.
2. `printf one > lib/b.c`, and make a request.

**Right answer.** A build, and `one`, as without `--skip-unchanged`. Step 2 changed the bytes of lib/b.c
from `two` to `one`, so it didn't leave the file as it was. NOTES.md says that no save is lost (rule 2),
and that hard links are one file.

**What it did.** It said `rebuild: lib/b.c is unchanged`, and the same server went on answering `two`,
though no file holds that. `touch lib/b.c` is skipped too. The same happens with two `.ini` names.

It also happens if the second name is outside the project. With `ln a.c ../out`, write `two` to ../out,
and change some other `.c` file, so that the server is built with `two`. Then `printf one > a.c` is
skipped, and the answer stays `two`. Without the option it's `one`.

### For the owner to decide
Each of the first six is named in README.md or NOTES.md. I saw all seven.

1. **A build that reads a half-written file counts, and saving again no longer mends it.** With
   `--build 'sleep .3; cat a.c > app; sleep .5'`, run
   `printf two > a.c; sleep .2; (sleep .4; printf two) > a.c`, as a formatter might after a save. The
   page is empty, with no warning. `touch a.c` mends that without `--skip-unchanged`, but with it, that
   and saving a.c again are both skipped. The same goes for a save that's undone within 100 ms.
   README.md and rule 2 only give the 100 ms. That an open file may stay empty for any time is only
   under "Other rules" in NOTES.md. Should a file that was written during a build be skipped afterwards?
2. **One request during a parallel formatter's run costs a build and a restart.** I rewrote 150 files as
   they were, four at a time, each empty for about 70 ms, as `formatter > file` leaves it. With no
   request, all were skipped. With one, the terminal said `lib/130.c changed`, the request waited 2.6 s,
   and the server was restarted, in three runs of three. One file at a time was fine. NOTES.md allows
   this ("If they're never still"), but README.md and open question 1 speak only of a file that itself
   stays half written for 400 ms, and none did.
3. **Many small files can delay a request by more than half a second,** and not only gigabytes (open
   question 2). Among 100,000 sources of 700 bytes, touching 22,000 (15 MB) delayed one by 1.6 s.
   Touching all of a project's 20,000 delayed one by 0.3 s.
4. **Files that the build writes do trigger builds unless they're ignored,** though SPEC.md says never.
   A generated gen.c cost a second build. With a time stamp in it, the first request got the 500 page
   after 16 s. The terminal does name the file, and says to ignore it.
5. **Mending a `--restart-on` file during a build that fails leaves the 500 page,** until the next save.
6. **A change through a link isn't noticed.** That includes a hard link from outside the project, as in
   the write to ../out above, and README.md doesn't say that it means those too.
7. **A path with square brackets is accepted, and then doesn't cover its file.** With
   `--restart-on 'app/[id]/page.tsx'`, a save of that file restarts nothing. The brackets are taken for a
   set of letters, and `app/\[id\]` works. That's usual for patterns, but README.md doesn't say so, such
   folders are common in web projects, and rule 7 says that a path is either obeyed or refused.

### What I tried, and found right
- 2,160 random bursts on real files, two thirds with `--skip-unchanged`: writes, renames, modes, symbolic
  links, and folders that were moved in, moved out, exchanged or removed. The request after each got the
  current files, and with the option, no burst that changed nothing cost a restart.
- File names with newlines, escapes, backslashes and bytes that aren't UTF-8, 30 pairs of a pattern and a
  path, a repository inside another, `git checkout`, and moving and removing 100,000 sources.
- Whether a page is told to reload, after 11 kinds of save. No browser ran src/reload.js.
- Chunks with extensions and trailers, bare line feeds, a 103, a body that's cut short, a 413 during a
  20 MB upload, and a server that dies in the middle of a request.
- Ctrl-C with 10 requests active and 300 parked. The 10 finished, and each of the 300 got one 503.

I didn't try a Mac, files that can't be read, or a machine where localhost is also ::1.
