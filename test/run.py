#!/usr/bin/env python3
"""Tests the built program, $PROGRAM, with real files, processes, sockets and signals."""
import contextlib
import hashlib
import http.client
import itertools
import os
import pty
import shutil
import signal
import socket
import subprocess
import sys
import threading
import time
from concurrent.futures import ThreadPoolExecutor
from pathlib import Path

from harness import (
    BUILD, PORT, RUN, builds, expect_one_response_each, fetch, frozen, is_running, park, project, run_tests, save,
    wait_until,
)


def test_a_reload_straight_after_a_save():
    with project(), ThreadPoolExecutor(6) as pool:
        assert fetch() == (200, "0")
        for version in range(1, 16):
            save(str(version))
            assert set(pool.map(fetch, ["/"] * 6)) == {(200, str(version))}
        assert builds() == 16, builds()


# The watch discards each of these kinds of event at a different stage.
BACKLOGS = ["none", "unmatched", "ignored", "in a folder that has left"]


def queue_events(backlog):
    """Nearly fills the system's queue with events that need nothing. It needs a folder named junk."""
    if backlog == "none":
        return
    folder = "junk"
    if backlog == "in a folder that has left":
        folder = shutil.move("junk", f"{time.time_ns()}.old")
        os.mkdir("junk")
    for n in range(15_000):
        Path(folder, f"{n % 2}{'x' * 250}{'.old' if backlog == 'ignored' else ''}").touch()


def test_a_request_that_overtakes_its_save():
    with project("--ignore", "*.old") as process:
        os.mkdir("junk")
        assert fetch() == (200, "0")
        for backlog, text in itertools.product(BACKLOGS, ["1", "a mistake", "2"]):
            with socket.create_connection(("127.0.0.1", PORT), 60) as client:
                with frozen(process):
                    client.sendall(b"GET / HTTP/1.1\r\n")
                    queue_events(backlog)
                    save(text)
                    client.sendall(b"\r\n")
                reply = client.makefile("rb").read().decode()
            if "mistake" in text:
                assert reply.startswith("HTTP/1.1 500 "), (backlog, reply)
            else:
                assert reply.endswith(f"\r\n\r\n{text}"), (backlog, text, reply[:200])


def test_a_build_that_overtakes_its_own_writes():
    for backlog in BACKLOGS:
        with project("--ignore", "*.old", build=f"{BUILD} touch done") as process:
            os.mkdir("junk")
            assert fetch() == (200, "0")
            os.rename("done", "paused")
            save("1")
            wait_until(lambda: Path("app").read_text() == "1")
            with frozen(process):
                queue_events(backlog)
                os.remove("paused")
                wait_until(Path("done").exists)
            assert fetch() == (200, "1") and builds() == 2, (backlog, builds())


def test_a_reload_straight_after_a_save_among_other_requests_and_writes():
    def scribble():
        for name in ["notes.txt", "notes.txt~"]:
            Path(name).touch()

    def repeat(action):
        while not is_over.is_set():
            action()

    is_over = threading.Event()
    # The scribbling can overflow the watch, which calls for a build. That mustn't undo the save.
    build = "test -e app || cp src/main.c app"
    with project("--restart-on", "app", "--ignore", "*~", build=build), ThreadPoolExecutor(5) as pool:
        assert fetch() == (200, "0")
        others = [pool.submit(repeat, action) for action in [scribble] + [fetch] * 4]
        try:
            for version in range(1, 21):
                Path("app").write_text(str(version))
                assert fetch() == (200, str(version))
        finally:
            is_over.set()
        for other in others:
            other.result()


def test_every_way_of_saving_is_in_the_next_response():
    gather = "cat src/*.c src/*/*.c src/*/*/*.c 2> /dev/null; true"
    changes = [
        "echo in place > src/main.c",
        "echo appended >> src/main.c",
        "mv src/main.c src/main.c~; echo after a backup > src/main.c",
        "mkdir -p src/new/deep; echo in a new folder > src/new/deep/a.c",
        "mv src/new src/renamed",
        "echo in a renamed folder > src/renamed/deep/a.c",
        "mv src/renamed attic/",
        "mkdir -p $(seq -f attic/crowd/%g 3000); mv attic/crowd src/; echo last > src/crowd/999/b.c",
        "mv attic/renamed src/back",
        "echo in a folder that came back > src/back/deep/a.c",
        "rm -r src/back; mkdir src/back; echo in its replacement > src/back/c.c",
        "echo linked > attic/d; ln attic/d src/d.c",
        ": > src/d.c",
        "rm src/main.c",
    ]
    options = ["--build-on", ".", "--ignore", "{app,attic,pids,*.log}"]
    with project(*options, build=f"({gather}) > app"):
        os.mkdir("attic")
        assert fetch()[0] == 200
        for change in changes:
            subprocess.run(change, shell=True, check=True)
            assert fetch() == (200, subprocess.check_output(gather, shell=True, text=True)), change


def test_a_slow_generator_that_writes_the_same_contents_costs_no_build():
    generate = (
        "import os, time; name = 'src/generated.c'; os.remove(name); file = open(name, 'wb', 0); "
        "time.sleep(0.3); file.write(b'con'); time.sleep(0.3); file.write(b'stant\\n')"
    )
    with project(build=f"echo >> builds.log; cp src/main.c app; '{sys.executable}' -c \"{generate}\""):
        assert fetch() == (200, "0") and builds() == 1


def test_an_active_request_and_a_failed_build():
    with project(), ThreadPoolExecutor(1) as pool:
        active = pool.submit(fetch, "/slow")
        wait_until(Path("slow.began").exists)
        save("a mistake")
        status, page = fetch()
        assert active.result() == (200, "0")
        assert status == 500 and "<pre>1\n2\n" in page and "expected &lt;name&gt;" in page
        assert len(page) < 1 << 20
        assert "cleaned up 0" in Path("output.log").read_text()


def test_a_response_looks_whole_exactly_if_it_is():
    def read(response):
        with contextlib.suppress(ConnectionResetError, http.client.IncompleteRead):
            return response.read()

    endings = [("1m", 0.3, b"one two"), ("100ms", 600, None)]
    for (drain, pause, expected), is_signal in itertools.product(endings, [False, True]):
        with project("--drain", drain) as process:
            responses = {}
            for framing in ["none", "length", "chunks"]:
                client = http.client.HTTPConnection("127.0.0.1", PORT, timeout=60)
                client.request("GET", f"/halves/{framing}/{pause}")
                responses[framing] = client.getresponse()
            if is_signal:
                process.terminate()
            else:
                save("1")
            bodies = {framing: read(response) for framing, response in responses.items()}
            assert set(bodies.values()) == {expected}, (drain, is_signal, bodies)


def test_large_bodies():
    with project():
        body = os.urandom(64 << 20)
        assert fetch(body=body) == (200, hashlib.sha256(body).hexdigest())
        assert fetch("/large") == (200, "x" * (64 << 20))


def test_a_download_that_nobody_reads_only_delays_its_own_server():
    with project("--drain", "1s") as process:
        assert fetch() == (200, "0")
        with socket.create_connection(("127.0.0.1", PORT), 60) as client:
            client.sendall(b"GET /large HTTP/1.1\r\n\r\n")
            client.recv(1)
            save("1")
            assert fetch() == (200, "1")
            time.sleep(3)
            save("2")
            assert fetch() == (200, "2")
            assert Path("output.log").read_text().count("cutting off") == 1
            process.terminate()
            process.wait(5)


def test_many_parked_requests():
    with project() as process:
        assert fetch() == (200, "0")
        Path("paused").touch()
        save("1")
        wait_until(lambda: Path("app").read_text() == "1")
        clients = park(500)
        save("2")
        os.remove("paused")
        assert fetch() == (200, "2")
        expect_one_response_each(clients, 200)

        Path("paused").touch()
        save("3")
        clients = park(500)
        wait_until(lambda: Path("app").read_text() == "3")
        time.sleep(0.5)
        process.send_signal(signal.SIGTERM)
        expect_one_response_each(clients, 503)
        assert process.wait(30) == -signal.SIGTERM


def test_parked_requests_are_answered_while_the_terminal_is_paused():
    ctrl_s, ctrl_q = b"\x13", b"\x11"
    keyboard, terminal = pty.openpty()
    with project("--hold", "1s", terminal=terminal) as process:
        wait_until(lambda: fetch() == (200, "0"))
        os.write(keyboard, ctrl_s)
        Path("paused").touch()
        save("1")
        expect_one_response_each(park(2), 504)
        clients = park(2)
        time.sleep(0.3)
        process.terminate()
        expect_one_response_each(clients, 503)
        os.write(keyboard, ctrl_q)


def test_the_commands_get_the_users_variables():
    os.environ["FLAVOR"] = "mint"
    with project(build="printf $FLAVOR > app", run=f"printf $FLAVOR >> app; {RUN}"):
        assert fetch() == (200, "mintmint")


def test_a_page_gets_through_an_unread_upload():
    with project("--hold", "300ms"):
        Path("paused").touch()
        save("1")
        assert fetch(body=b"x" * (8 << 20))[0] == 504


def test_a_large_tree_that_overflows_the_watch():
    with project(extra_files=20_000) as process:
        assert fetch() == (200, "0")
        with frozen(process):
            shutil.rmtree("lib")
            save("1")
        assert fetch() == (200, "1")


def test_odd_files():
    with project():
        assert fetch() == (200, "0")
        os.mkfifo("src/pipe.c")
        os.symlink("/nowhere", "src/link.c")
        Path(os.fsdecode(b"src/\xff.c")).touch()
        # This file's path is too long to be opened from the top.
        deep = Path(*["d" * 200] * 20)
        deep.mkdir(parents=True)
        subprocess.run(["touch", "a" * 200 + ".c"], cwd=deep, check=True)
        save("1")
        assert fetch() == (200, "1")


def test_a_huge_file_does_not_slow_a_restart():
    with project("--restart-on", "*.mp4", "--hold", "10s"):
        assert fetch() == (200, "0")
        with open("film.mp4", "w") as film:
            film.truncate(200 << 30)  # It's sparse, so it takes no room.
        assert fetch() == (200, "0")


def test_watching_the_whole_working_folder():
    with project("--build-on", ".", "--ignore", "{app,pids,*.log}", extra_files=20_000):
        assert fetch() == (200, "0")
        names = ["notes.txt", "src/.env", "lib/7/7.c", os.fsdecode(b"\xff"), "a\\b\nc"]
        for count, name in enumerate(names, 2):
            Path("next.log").write_text("new")
            os.replace("next.log", name)
            assert fetch() == (200, "0") and builds() == count, (name, builds())
        save("1")
        assert fetch() == (200, "1")


def test_a_file_or_a_link_in_the_place_of_an_ignored_folder():
    with project("--build-on", "./work", "--ignore", "build/", files={"work/build/x": ""}):
        assert fetch() == (200, "0")
        changes = [
            ("rm -r work/build", 0),
            ("touch work/build", 1),
            ("rm work/build", 1),
            ("mkdir work/build; touch work/build/x", 0),
            ("rm -r work/build; ln -s ../src work/build", 1),
        ]
        for change, more_builds in changes:
            expected = builds() + more_builds
            subprocess.run(change, shell=True, check=True)
            assert fetch() == (200, "0") and builds() == expected, change


def test_the_working_folder_being_moved():
    with project() as process, ThreadPoolExecutor(1) as pool:
        active = pool.submit(fetch, "/slow")
        wait_until(Path("slow.began").exists)
        folder = os.getcwd()
        os.rename(folder, folder + ".moved")
        assert active.result() == (200, "0")
        assert process.wait(30) == 1
        os.rename(folder + ".moved", folder)


def test_a_build_gets_to_clean_up_when_the_watch_fails():
    build = "trap 'rm half.o; exit' TERM; sleep 600 & echo $! > pids; touch half.o; wait"
    with project(build=build) as process:
        wait_until(Path("half.o").exists)
        folder = os.getcwd()
        os.rename(folder, folder + ".moved")
        assert process.wait(30) == 1
        os.rename(folder + ".moved", folder)
        assert not Path("half.o").exists()


def test_nothing_outlives_a_signal_even_a_daemon_that_ignores_it():
    stubborn = "trap '' TERM; setsid sleep 600 & echo $! $$ >> pids; touch began; sleep 600"
    for stage, stop in [("build", signal.SIGINT), ("run", signal.SIGHUP)]:
        with project(**{stage: stubborn}) as process:
            wait_until(Path("began").exists)
            process.send_signal(stop)
            assert process.wait(30) == -stop
            assert not any(map(is_running, Path("pids").read_text().split()))


def test_being_killed():
    with project() as process:
        assert fetch() == (200, "0")
        process.kill()


run_tests(globals())
