#!/usr/bin/env python3
"""Tests the new times that files get after a build, with the real make and a real disk."""
import os
import signal
import subprocess
import sys
from pathlib import Path

from harness import builds, fetch, project, run_tests, wait_until

# Each source is read first, and its object is written once there's no file named for its pause.
MAKEFILE = """
app: a.o b.o
\tcat $^ > $@
%.o: %.c
\techo $< >> compiled.log; cp $< $*.read
\twhile test -e $*.paused; do sleep 0.02; done
\t! grep -q mistake $*.read
\tcat $*.read > $@
"""


def make_project(*options, **settings):
    files = {"Makefile": MAKEFILE, "a.c": "a0", "b.c": "b0"}
    return project(*options, files=files, build="echo >> builds.log; make", **settings)


def wait_for_read(name, text):
    wait_until(lambda: Path(f"{name}.read").read_text() == text)


def pause_after_reading_a(b=None):
    """Starts a build of a1, which goes on once a.paused is removed."""
    assert fetch() == (200, "a0b0")
    Path("a.paused").touch()
    if b:
        Path("b.c").write_text(b)
    Path("a.c").write_text("a1")
    wait_for_read("a", "a1")


def times(*paths):
    return [os.lstat(path).st_mtime_ns for path in paths]


def test_a_save_during_a_build():
    for way in ["echo -n a2 > a.c", "echo -n a2 > new; touch -d 2001-01-01 new; mv new a.c"]:
        with make_project():
            pause_after_reading_a()
            other = times("b.c")
            subprocess.run(way, shell=True, check=True)
            os.remove("a.paused")
            assert fetch() == (200, "a2b0") and builds() == 3
            assert times("b.c") == other and Path("compiled.log").read_text().count("b.c") == 1
            log = Path("output.log").read_text()
            assert log.count("a.c changed\n") == 1 and "future" not in log

            Path("a.c").write_text("a3")
            saved = times("a.c")
            assert fetch() == (200, "a3b0") and builds() == 4 and times("a.c") == saved


def test_a_save_during_a_build_that_fails():
    with make_project():
        pause_after_reading_a(b="a mistake")
        Path("a.c").write_text("a2")
        os.remove("a.paused")
        assert fetch()[0] == 500
        Path("b.c").write_text("b1")
        assert fetch() == (200, "a2b1")


def test_a_save_during_a_build_that_is_stopped():
    with make_project() as process:
        pause_after_reading_a(b="b1")
        Path("a.c").write_text("a2")
        os.rename("a.paused", "b.paused")
        wait_for_read("b", "b1")
        process.send_signal(signal.SIGINT)
        assert process.wait(30) == -signal.SIGINT
        os.remove("b.paused")
        subprocess.run(["make", "--silent"], check=True)
        assert Path("app").read_text() == "a2b1"


def test_a_real_save_as_soon_as_the_time_is_set():
    with make_project():
        pause_after_reading_a()
        Path("a.c").write_text("a2")
        saved = times("a.c")
        os.remove("a.paused")
        wait_until(lambda: times("a.c") != saved, interval=0)
        Path("a.c").write_text("a3")
        assert fetch() == (200, "a3b0")


def test_links_deleted_files_and_odd_ones():
    with make_project():
        pause_after_reading_a()
        others = ["server.py", "../outside", "attic/main.txt", "b.c"]
        os.mkdir("attic")
        for path in others[1:3]:
            Path(path).touch()
        os.remove("src/generated.c")
        os.symlink("server.py", "inner.c")
        os.symlink("../outside", "outer.c")
        os.mkfifo("pipe.c")
        odd = [os.fsdecode(b"\xff.c"), "a\\b\nc.c", "read-only.c"]
        for path in odd:
            Path(path).write_text("odd")
        os.chmod("read-only.c", 0o444)
        before = times(*others)
        os.remove("a.paused")
        assert fetch() == (200, "a1b0") and builds() == 3
        assert times(*others) == before and not os.path.lexists("src/generated.c")
        assert min(times(*odd)) > times("app")[0]
        assert "can't" not in Path("output.log").read_text()


def test_more_new_times_than_the_watch_can_queue_are_not_a_save():
    rewrite = "import glob, time; [open(p, 'w').write(str(time.time())) for p in glob.glob('lib/*/*.c')]"
    build = f"echo >> builds.log; '{sys.executable}' -c \"{rewrite}\""
    with project(extra_files=20_000, build=build):
        # A save would have started the count of outdated builds again.
        wait_until(lambda: Path("builds.log").exists() and builds() >= 2)
        wait_until(lambda: "waiting 1s" in Path("output.log").read_text())
        log = Path("output.log").read_text().partition("waiting 1s")[0]
        assert log.count("rebuild: building") == 2 and " changed\n" not in log


run_tests(globals())
