"""A project for the scripts to run the built program, $PROGRAM, on."""
import contextlib
import http.client
import os
import re
import shutil
import signal
import socket
import subprocess
import sys
import tempfile
import time
from pathlib import Path

PORT = int(os.environ["PORT"])

# It answers with what app held when it started. A request for /keep takes 0.5 s, and then reads
# conf.ini and keeps that in its place.
SERVER = """
import hashlib, http.server, os, signal, time
version = open("app").read().encode()

def clean_up(*_):
    time.sleep(0.05)
    print("cleaned up", version.decode(), flush=True)
    os._exit(0)

signal.signal(signal.SIGTERM, clean_up)

class Handler(http.server.BaseHTTPRequestHandler):
    protocol_version = "HTTP/1.1"

    def do_GET(self):
        global version
        if self.path == "/events":
            self.wfile.write(b"HTTP/1.1 200 OK\\r\\nContent-Type: text/event-stream\\r\\n\\r\\n")
            time.sleep(600)
        if self.path == "/keep":
            open("keep.began", "w").close()
            time.sleep(0.5)
            version = open("conf.ini").read().encode()
            open("keep.ended", "w").close()
        if self.path.startswith("/halves/"):
            return self.reply_in_halves(*self.path.split("/")[2:])
        if self.path == "/slow":
            open("slow.began", "w").close()
            time.sleep(1)
        self.reply(b"x" * (64 << 20) if self.path == "/large" else version)

    def do_POST(self):
        body = self.rfile.read(int(self.headers["Content-Length"]))
        self.reply(hashlib.sha256(body).hexdigest().encode())

    def reply_in_halves(self, framing, pause):
        start, end = {
            "none": (b"\\r\\none ", b"two"),
            "length": (b"Content-Length: 7\\r\\n\\r\\none ", b"two"),
            "chunks": (b"Transfer-Encoding: chunked\\r\\n\\r\\n7\\r\\none ", b"two\\r\\n0\\r\\n\\r\\n"),
        }[framing]
        self.wfile.write(b"HTTP/1.1 200 OK\\r\\n" + start)
        time.sleep(float(pause))
        self.wfile.write(end)

    def reply(self, body):
        self.send_response(200)
        self.send_header("Content-Length", str(len(body)))
        self.end_headers()
        self.wfile.write(body)

http.server.ThreadingHTTPServer.request_queue_size = 1024
http.server.ThreadingHTTPServer(("127.0.0.1", int(os.environ["PORT"])), Handler).serve_forever()
"""

# Each command leaves a process in the background and adds it to pids. `project` checks that all
# that are listed there end with the program.
BUILD = """
echo >> builds.log
sleep 600 & echo $! >> pids
cp src/main.c app
while test -e paused; do sleep 0.02; done
if grep -q mistake app; then seq 1000000; echo 'expected <name>' >&2; exit 2; fi
echo constant > src/generated.c
date +%s%N > src/stamp.c
"""
RUN = f"sleep 600 & echo $! >> pids; '{sys.executable}' server.py"

# One file for each thing that a save can need: a build, a restart and a reload.
WATCHED_FILES = ["src/main.c", "conf.ini", "a b.css"]


@contextlib.contextmanager
def project(*options, files={}, extra_files=0, build=BUILD, run=RUN, terminal=None, setup=":"):
    folder = tempfile.mkdtemp(dir=".")
    with contextlib.chdir(folder), open("output.log", "w") as log:
        os.mkdir("src")
        files = {"server.py": SERVER, "src/main.c": "0", "src/generated.c": "constant\n", "pids": ""} | files
        files |= {f"lib/{n % 500}/{n}.c": "int x;\n" * 100 for n in range(extra_files)}
        for name, text in files.items():
            Path(name).parent.mkdir(parents=True, exist_ok=True)
            Path(name).write_text(text)
        command = ["bash", "-c", f'{setup}; exec "$@"', "bash"]
        command += [os.environ["PROGRAM"], "--port", str(PORT), "--server-port", str(PORT + 1)]
        command += ["--build", build, "--run", run, "--build-on", "*.c", "--ignore", "stamp.c"]
        process = subprocess.Popen([*command, *options], stdout=terminal or log, stderr=subprocess.STDOUT)
        try:
            wait_until(lambda: is_listening(PORT))
            yield process
            process.terminate()
            process.wait(30)
            wait_until(lambda: not any(map(is_running, Path("pids").read_text().split())))
            wait_until(lambda: not is_listening(PORT + 1))
        except BaseException:
            print(Path("output.log").read_text()[-3000:])
            raise
        finally:
            process.kill()
    shutil.rmtree(folder)


def skipping_project(*options, files={}, **settings):
    options = ["--skip-unchanged", "--live", "--restart-on", "*.ini", "--reload-on", "*.css", *options]
    return project(*options, files={name: "0" for name in WATCHED_FILES} | files, **settings)


def is_listening(port):
    with socket.socket() as client:
        return client.connect_ex(("127.0.0.1", port)) == 0


def is_running(pid):
    state = subprocess.run(["ps", "-o", "stat=", "-p", pid], capture_output=True, text=True)
    return state.stdout.strip()[:1] not in ("", "Z")


def wait_until(test, interval=0.01):
    deadline = time.monotonic() + 30
    while not test():
        assert time.monotonic() < deadline, "it never came true"
        time.sleep(interval)


def fetch(path="/", body=None):
    with contextlib.closing(http.client.HTTPConnection("127.0.0.1", PORT, timeout=60)) as client:
        client.request("GET" if body is None else "POST", path, body)
        response = client.getresponse()
        return response.status, response.read().decode()


def park(count, path="/"):
    """Sends that many requests, and doesn't read their responses."""
    clients = [socket.create_connection(("127.0.0.1", PORT), 60) for _ in range(count)]
    for client in clients:
        client.sendall(f"GET {path} HTTP/1.1\r\nHost: localhost\r\n\r\n".encode())
    return clients


def expect_one_response_each(clients, status, ending=b""):
    for client in clients:
        with client, client.makefile("rb") as stream:
            received = stream.read()
        assert received.startswith(b"HTTP/1.1 %d " % status) and received.endswith(ending), received
        assert received.count(b"HTTP/1.1 ") == 1, received


@contextlib.contextmanager
def frozen(process):
    """Stands for a busy machine. All that happens meanwhile is waiting when the command runs again."""
    time.sleep(0.1)
    process.send_signal(signal.SIGSTOP)
    yield
    process.send_signal(signal.SIGCONT)


def builds():
    return len(Path("builds.log").read_text())


def save(text):
    """Saves as many editors do, by renaming a new file over the old one."""
    Path("src/main.tmp").write_text(text)
    os.replace("src/main.tmp", "src/main.c")


def own_lines():
    return re.findall("^rebuild: (.*)", Path("output.log").read_text(), re.MULTILINE)


def lines_after(action):
    """Returns what the command says about a save, by the time that a request has been answered."""
    count = len(own_lines())
    subprocess.run(action, shell=True, check=True) if isinstance(action, str) else action()
    assert fetch()[0] == 200
    wait_until(lambda: own_lines()[count:])
    return own_lines()[count:]


def wait_until_ready():
    assert fetch() == (200, "0")
    wait_until(lambda: own_lines()[-1] == "ready")


def run_tests(names):
    for name, test in list(names.items()):
        if name.startswith("test_"):
            began = time.monotonic()
            test()
            print(f"{name}: {time.monotonic() - began:.1f}s", flush=True)
