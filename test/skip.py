#!/usr/bin/env python3
"""Tests --skip-unchanged in the built program, $PROGRAM, with real files and real ways of saving."""
import contextlib
import os
import socket
import subprocess
import time
from concurrent.futures import ThreadPoolExecutor
from pathlib import Path

from harness import (
    PORT, WATCHED_FILES, builds, fetch, frozen, lines_after, own_lines, run_tests, skipping_project, wait_until,
    wait_until_ready,
)


def timed_fetch():
    began = time.monotonic()
    assert fetch() == (200, "0")
    return time.monotonic() - began


def test_every_way_of_saving_a_file_as_it_was():
    def move_aside_and_write(name):
        os.rename(name, f"{name}~")
        Path(name).write_text("0")

    ways = [
        "printf 0 > '{0}'",
        "printf 0 1<> '{0}'",
        "(sleep 0.2; printf 0) > '{0}'",
        "(printf 0; sleep 0.2) > '{0}'",
        "cp '{0}' copy~; mv copy~ '{0}'",
        "sed -i s/x/y/ '{0}'",
        "touch '{0}'",
        "touch -c -m -d 2001-01-01 '{0}'",
        "chmod u+r '{0}'",
    ]
    # That also covers the temporary files that sed makes in src.
    with skipping_project("--build-on", "src"):
        wait_until_ready()
        for name in WATCHED_FILES:
            for way in [way.format(name) for way in ways] + [lambda: move_aside_and_write(name)]:
                assert lines_after(way) == [f"{name} is unchanged"], (way, own_lines())
        assert builds() == 1


def test_a_change_and_a_slow_save_that_are_read_together():
    with skipping_project() as process:
        wait_until_ready()
        with frozen(process):
            Path("src/main.c").write_text("1")
            file = open("src/main.c", "w")
        with file:
            time.sleep(0.3)
            file.write("1")
        assert fetch() == (200, "1") and builds() == 2


def test_changes_that_are_easy_to_miss():
    changes = [
        "cp -p conf.ini old~; printf 1 > conf.ini; touch -r old~ conf.ini",
        "chmod +x conf.ini",
        "cat conf.ini > copy~; mv copy~ conf.ini",
        lambda: os.truncate("conf.ini", 0),
        "mv conf.ini other.ini",
        "ln -s other.ini conf.ini",
        "ln -sfn ./other.ini conf.ini",
        "mkfifo pipe.ini",
        "touch -c pipe.ini",
    ]
    with skipping_project():
        wait_until_ready()
        for change in changes:
            lines = lines_after(change)
            assert lines[0].endswith(".ini changed") and lines[1] == "starting the server", (change, lines)
            wait_until_ready()
        assert builds() == 1


@contextlib.contextmanager
def active_request():
    for name in ["keep.began", "keep.ended"]:
        Path(name).unlink(missing_ok=True)
    with ThreadPoolExecutor(1) as pool:
        request = pool.submit(fetch, "/keep")
        wait_until(Path("keep.began").exists)
        yield
        assert request.result()[0] == 200


def empty_until_it_has_been_read(name):
    with open(name, "w") as file:
        wait_until(Path("keep.ended").exists)
        file.write("0")


def test_a_file_that_an_active_request_read_half_written_is_not_kept():
    with skipping_project():
        wait_until_ready()
        count = len(own_lines())
        with active_request():
            empty_until_it_has_been_read("conf.ini")
        wait_until_ready()
        assert own_lines()[count:] == ["conf.ini changed", "starting the server", "ready"]


def test_a_gap_counts_even_if_it_and_the_request_are_over_before_they_are_seen():
    with skipping_project() as process:
        wait_until_ready()
        for _ in range(5):
            with active_request(), frozen(process):
                empty_until_it_has_been_read("conf.ini")
                time.sleep(0.1)
            wait_until_ready()


def test_what_is_still_skipped_beside_a_request_or_a_stream():
    with skipping_project("--build-on", "src"):
        wait_until_ready()
        for way in ["touch {0}", "cp {0} copy~; mv copy~ {0}", "sed -i s/x/y/ {0}"]:
            with active_request():
                assert lines_after(way.format("src/main.c")) == ["src/main.c is unchanged"], way
        with socket.create_connection(("127.0.0.1", PORT), 60) as stream:
            stream.sendall(b"GET /events HTTP/1.1\r\n\r\n")
            assert stream.recv(100).startswith(b"HTTP/1.1 200 ")
            assert lines_after("(sleep 0.2; printf 0) > conf.ini") == ["conf.ini is unchanged"]


def test_a_new_modification_time_alone_counts_beside_a_request():
    with skipping_project():
        wait_until_ready()
        with active_request():
            assert lines_after("touch conf.ini") == ["conf.ini is unchanged"]
        count = len(own_lines())
        with active_request():
            subprocess.run(["touch", "-m", "conf.ini"], check=True)
        wait_until_ready()
        assert own_lines()[count:] == ["conf.ini changed", "starting the server", "ready"]
        assert lines_after("touch -m conf.ini") == ["conf.ini is unchanged"]


def test_a_touch_mends_a_build_that_read_a_file_half_written():
    build = "echo >> builds.log; until test -e go; do sleep 0.02; done; cat src/main.c > app"
    with skipping_project(build=f"{build}; until test -e done; do sleep 0.02; done"):
        wait_until(Path("builds.log").exists)
        with open("src/main.c", "w") as file:
            Path("go").touch()
            wait_until(Path("app").exists)
            time.sleep(0.3)
            file.write("0")
        Path("done").touch()
        assert fetch() == (200, "")
        assert lines_after("touch src/main.c")[0] == "src/main.c changed"
        wait_until_ready()
        assert lines_after("touch src/main.c") == ["src/main.c is unchanged"] and builds() == 2


def test_a_save_from_before_the_server_was_ready_counts_even_if_it_is_read_later():
    with skipping_project("--probe", "/slow") as process:
        wait_until(Path("slow.began").exists)
        with frozen(process):
            # These events hold up the save's, until the probe has had its answer.
            for n in range(15_000):
                Path(f"{n % 2}{'x' * 250}").touch()
            Path("src/main.c").touch()
            time.sleep(1.2)
        assert fetch() == (200, "0") and builds() == 2


def test_files_of_10_mb_delay_a_request_by_half_a_second_at_most():
    files = {f"large.{kind}": os.urandom(5 << 20).hex() for kind in ["c", "ini", "css"]}
    with skipping_project(files=files):
        wait_until_ready()
        for name, text in files.items():
            Path(name).write_text(text)
            assert timed_fetch() < 0.5
            wait_until(lambda: own_lines()[-1] == f"{name} is unchanged")
        lines = lines_after(lambda: Path("large.ini").write_text(files["large.ini"][:-1] + "x"))
        assert lines[0] == "large.ini changed" and builds() == 1


def test_a_formatter_that_replaces_files_for_three_seconds_among_requests():
    def longest_wait():
        waits = []
        while time.monotonic() < end:
            waits.append(timed_fetch())
        return max(waits)

    with skipping_project(extra_files=200), ThreadPoolExecutor(4) as pool:
        wait_until_ready()
        count, end = len(own_lines()), time.monotonic() + 3
        clients = [pool.submit(longest_wait) for _ in range(4)]
        while time.monotonic() < end:
            for path in Path("lib").glob("*/*.c"):
                Path("copy~").write_text(path.read_text())
                os.replace("copy~", path)
        assert max(client.result() for client in clients) < 0.5
        wait_until(lambda: own_lines()[count:])
        assert all(line.endswith(" is unchanged") for line in own_lines()[count:])


def test_more_saves_than_the_watch_can_queue():
    def touch_all_and_save(text, also="lib/0/0.c"):
        with frozen(process):
            for path in Path("lib").glob("*/*.c"):
                path.touch()
            Path(also).touch()
            Path("conf.ini").write_text(text)

    with skipping_project(extra_files=20_000) as process:
        wait_until_ready()
        [line] = lines_after(lambda: touch_all_and_save("0"))
        assert line.endswith(" is unchanged")
        assert lines_after(lambda: touch_all_and_save("1"))[0] == "conf.ini changed"
        assert builds() == 1

        # The build wrote this source, so its next save counts even if that event is dropped.
        wait_until_ready()
        lines = lines_after(lambda: touch_all_and_save("1", also="src/generated.c"))
        assert lines[0] == "src/generated.c changed" and builds() == 2


run_tests(globals())
