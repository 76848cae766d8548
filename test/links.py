#!/usr/bin/env python3
"""Tests hard links in the built program, $PROGRAM. The simulated disk won't do for that, since it
reports a write under another name than the one that was used."""
import http.client
import itertools
import os
import random
import re
import subprocess
import sys
from pathlib import Path

from harness import (
    PORT, RUN, builds, fetch, lines_after, project, run_tests, skipping_project, wait_until, wait_until_ready,
)


def walk(path, rng):
    """The server answers with what the file held when it was built or started."""
    kind = Path(path).suffix
    watched, unseen = f"twin{kind}", f"unseen{kind}~"

    def is_name_of_file(name):
        return os.path.exists(name) and os.path.samefile(name, path)

    def write(name, text):
        Path(name).write_text(text)
        assert name == unseen or fetch() == (200, text)

    for count in range(24):
        other = rng.choice([watched, unseen])
        old, new = Path(path).read_text(), str(count + 1)
        if not is_name_of_file(other):
            Path(other).unlink(missing_ok=True)
            os.link(path, other)
        names = [path, other] if other == watched and rng.random() < 0.5 else [other, path]
        write(names[0], new)
        if other == unseen or rng.random() < 0.5:
            Path(f"more{kind}").write_text(new)
            assert fetch() == (200, new)
        ending = rng.choice(["write", "unlink and write", "replace"])
        if ending == "replace":
            Path("copy~").write_text(old)
            os.replace("copy~", path)
        elif ending == "unlink and write":
            os.remove(other)
            fetch()
            write(path, old)
        else:
            write(names[1], old)
        assert fetch() == (200, old), (count, other, ending)


def test_a_change_is_served_whichever_name_of_a_file_it_comes_by():
    with skipping_project(setup="mkdir lib; ln src/main.c lib/b.c; ln conf.ini lib/b.ini"):
        wait_until_ready()
        for name, text in [("src/main.c", "two"), ("lib/b.c", "0")]:
            Path(name).write_text(text)
            assert fetch() == (200, text)
        for name, text in [("conf.ini", "two"), ("lib/b.ini", "0")]:
            assert lines_after(f"printf {text} > {name}")[:2] == [f"{name} changed", "starting the server"]
        assert lines_after("touch 'a b.css'") == ["a b.css is unchanged"]


def test_a_change_is_served_if_the_other_name_is_outside_the_project():
    with skipping_project(setup="ln -f src/main.c ../out"):
        wait_until_ready()
        Path("../out").write_text("two")
        Path("other.c").touch()
        assert fetch() == (200, "two")
        Path("src/main.c").write_text("0")
        assert fetch() == (200, "0")


def test_whatever_names_a_source_gains_and_loses_its_last_save_is_served():
    with project("--skip-unchanged"):
        assert fetch() == (200, "0")
        walk("src/main.c", random.Random(1))


def test_the_same_for_a_file_that_needs_a_restart():
    with project("--skip-unchanged", "--restart-on", "*.ini", files={"a.ini": "0"}, run=f"cp a.ini app; {RUN}"):
        assert fetch() == (200, "0")
        walk("a.ini", random.Random(2))


def test_the_same_for_a_file_that_needs_a_reload():
    def saves_in_a_new_page():
        client = http.client.HTTPConnection("127.0.0.1", PORT, timeout=60)
        client.request("GET", "/no/page", headers={"Accept": "text/html"})
        return re.search(r"-saves-(\d+)", client.getresponse().read().decode())[1]

    run = f"'{sys.executable}' -m http.server --bind 127.0.0.1 $PORT"
    with project("--skip-unchanged", "--live", "--reload-on", "*.css", files={"a.css": "0"}, run=run):
        for command, counts in [
            ("ln a.css b.css", True),
            ("printf 1 > b.css", True),
            ("rm b.css", True),
            ("printf 0 > a.css", True),
            ("touch a.css", False),
        ]:
            before = saves_in_a_new_page()
            subprocess.run(command, shell=True, check=True)
            assert (saves_in_a_new_page() != before) == counts, command


def test_a_change_that_is_undone_under_another_name_during_a_build():
    # Each build copies the source, and then waits for its turn.
    build = "cp src/main.c app; echo >> builds.log; while test -e hold$(wc -l < builds.log); do sleep 0.02; done"
    for options, is_outdated_first in itertools.product([[], ["--skip-unchanged"]], [False, True]):
        with project(*options, build=build, setup="ln src/main.c twin.c"):
            assert fetch() == (200, "0")
            last = 3 if is_outdated_first else 2
            for number in range(2, last + 1):
                Path(f"hold{number}").touch()
            if is_outdated_first:
                Path("more.c").touch()
                wait_until(lambda: builds() == 2)
            Path("src/main.c").write_text("1")
            if is_outdated_first:
                os.remove("hold2")
            wait_until(lambda: builds() == last)
            Path("twin.c").write_text("0")
            os.remove(f"hold{last}")
            assert fetch() == (200, "0"), (options, is_outdated_first)


run_tests(globals())
