#!/usr/bin/env python3
"""Runs the built program, $PROGRAM, with real sockets, a real clock and real signals."""
import http.server
import json
import os
import signal
import subprocess
import threading
import time

PORT = int(os.environ["PORT"])
held = threading.Semaphore(0)  # Counts the requests that are being held.
release = threading.Event()
flaky_runs = set()


class Device(http.server.BaseHTTPRequestHandler):
    """The path is /NAME/FIRST/REVIEW. Each round has a score, "held" for a 7 after `release`,
    "lagging" for a 7 that comes 3.5 s after the response's headers, or "flaky" for a 7 in answer to
    any request but the first. "slip" is a 65, and then a 6.5 once that's been refused, and "top"
    is the largest score."""

    def do_POST(self):
        ballot = json.loads(self.rfile.read(int(self.headers["content-length"])))
        _, judge, first, review = self.path.split("/")
        score = first if ballot["round"] == "first" else review
        lag = 0
        if score == "lagging":
            lag, score = 3.5, 7
        elif score == "flaky":
            if ballot["run"] not in flaky_runs:
                flaky_runs.add(ballot["run"])
                time.sleep(60)
            score = 7
        elif score == "slip":
            score = 6.5 if ballot.get("refused") == 65 else 65
        elif score == "held":
            held.release()
            release.wait(60)
            score = 7
        elif score == "top":
            score = "9223372036854775.807"
        body = f'{{"ballot": {json.dumps(ballot)}, "judge": "{judge}", "score": {score}}}'.encode()
        try:
            self.send_response(200)
            self.send_header("content-length", str(len(body)))
            self.end_headers()
            time.sleep(lag)
            self.wfile.write(body)
        except ConnectionError:
            pass  # The program has stopped waiting.

    def log_message(self, *_):
        pass


class Server(http.server.ThreadingHTTPServer):
    request_queue_size = 1024


def start(scripts, deadline, stdout=subprocess.PIPE, rules=""):
    judges = [
        {"name": f"j{seat}", "url": f"http://127.0.0.1:{PORT}/j{seat}/{script}"}
        for seat, script in enumerate(scripts)
    ]
    with open("panel.json", "w") as file:
        json.dump({"judges": judges}, file)
    return start_with("panel.json", deadline, stdout, rules)


def start_with(panel, deadline, stdout=subprocess.PIPE, rules=""):
    command = [os.environ["PROGRAM"], panel, "dive-7", "--max-spread", "1.5", *rules.split()]
    return subprocess.Popen(
        command + ["--deadline", deadline], stdout=stdout, stderr=subprocess.PIPE, text=True
    )


def expect(process, code, stdout_start=None, stderr_part=""):
    stdout, stderr = process.communicate(timeout=50)
    is_right = stdout.startswith(stdout_start) if stdout_start else stdout == ""
    assert process.returncode == code and is_right and stderr_part in stderr, (
        process.returncode, stdout, stderr,
    )


def full_pipe():
    reader, writer = os.pipe()
    os.set_blocking(writer, False)
    try:
        while True:
            os.write(writer, b"." * 4096)
    except BlockingIOError:
        os.set_blocking(writer, True)
        return reader, writer


def interrupt_stuck_result():
    """Sends Ctrl-C once the judging has ended, while the result is waiting for its reader."""
    reader, writer = full_pipe()
    release.set()
    process = start(["held/held"] * 3, "30s", stdout=writer)
    os.close(writer)
    assert all(held.acquire(timeout=20) for _ in range(3))
    time.sleep(2)
    process.send_signal(signal.SIGINT)
    time.sleep(0.2)
    return process, os.fdopen(reader)


threading.Thread(target=Server(("127.0.0.1", PORT), Device).serve_forever, daemon=True).start()

# A review settles a disagreement, or is flagged.
expect(start(["1/6", "3/6.5", "7/7", "9/8"], "30s"), 0, "dive-7: 6.75\nReview", "a review is open")
expect(start(["1/1", "3/3", "7/7", "9/9"], "30s"), 3, "dive-7: FLAGGED")

# A very large panel.
expect(start(["7/7"] * 500, "40s"), 0, "dive-7: 7\nFirst round: 500 of 500")

# All of its judges slip and are corrected, or all give the largest score.
expect(
    start(["slip/7"] * 500, "40s", rules="--max-score 10 --step 0.5 --drop 5 --difficulty 3.4"),
    0,
    "dive-7: 6.5\nPoints: 66.30 at difficulty 3.4.\nFirst round: 500 of 500",
)
expect(
    start(["top/7"] * 500, "40s", rules="--step 0.001 --drop 0 --difficulty 10"),
    0,
    "dive-7: 9223372036854775.807\nPoints: 276701161105643274.21 at difficulty 10.\n",
)

# All of its scores are given by hand, and no device is asked unless they bring a review.
by_hand = " ".join(f"--score j{seat}=9223372036854775.807" for seat in range(500))
expect(
    start(["held/held"] * 500, "40s", rules=by_hand),
    0,
    "dive-7: 9223372036854775.807\nFirst round: 500 of 500",
)
assert not held.acquire(blocking=False)

by_hand = " ".join(f"--score j{seat}={seat}" for seat in range(500))
expect(
    start(["7/6"] * 500, "40s", rules=by_hand),
    0,
    "dive-7: 6\nReview: 500 of 500",
    "j499: 499 (by hand)",
)

# A device that's slow partway through every answer gets through, and until then isn't called wrong.
expect(start(["7/7", "7/7", "lagging/7"], "6s"), 0, "dive-7: 7\nFirst round: 3 of 3")
expect(start(["7/7", "7/7", "lagging/7"], "3400ms"), 1, stderr_part="didn't answer in time")

# A judge whose first request dies is asked again, and that request doesn't keep the round open.
began = time.monotonic()
expect(start(["7/7", "7/7", "flaky/7"], "30s"), 0, "dive-7: 7\nFirst round: 3 of 3")
assert 3 <= time.monotonic() - began < 6

# Ctrl-C ends the run by that signal, with no result.
process = start(["7/7"] * 4 + ["held/held"], "30s")
assert held.acquire(timeout=20)
process.send_signal(signal.SIGINT)
expect(process, -signal.SIGINT, stderr_part="interrupted")

# The round lasts until the deadline, and goes on without the judge who is silent.
began = time.monotonic()
expect(start(["7/7"] * 4 + ["held/held"], "2s"), 0, "dive-7: 7\nFirst round: 4 of 5")
assert 2 <= time.monotonic() - began < 10

# That judge was asked at the start, and once more in the last second.
assert all(held.acquire(timeout=20) for _ in range(2)) and not held.acquire(blocking=False)

# A program that's suspended past the deadline doesn't count the late scores that it wakes to find.
process = start(["held/held"] * 3, "2s")
assert all(held.acquire(timeout=20) for _ in range(3))
process.send_signal(signal.SIGSTOP)
time.sleep(2.1)
release.set()
time.sleep(0.3)
process.send_signal(signal.SIGCONT)
expect(process, 1, stderr_part="0 of 3 judges scored")

# Ctrl-C around the last score gives the whole result or the explanation, never both or neither.
WHOLE = (
    "dive-7: 7\nFirst round: 3 of 3 judges scored. Dropped 7 and 7. Spread 0, limit 1.5.\n"
    "  j0: 7\n  j1: 7\n  j2: 7\n"
)
INTERRUPTED = "dive-7: no result, as the run was interrupted before the judging ended\n"
for step in range(200):
    release.clear()
    process = start(["7/7", "7/7", "held/held"], "30s")
    assert held.acquire(timeout=20)
    release.set()
    time.sleep(step * 5e-6)
    process.send_signal(signal.SIGINT)
    ending = (*process.communicate(timeout=20), process.returncode)
    assert ending in [(WHOLE, "", 0), ("", INTERRUPTED, -signal.SIGINT)], ending

# A signal is explained too while the panel's file is still coming, as from `<(curl …)`.
os.mkfifo("panel.pipe")
for kind in [signal.SIGINT, signal.SIGTERM, signal.SIGHUP]:
    process = start_with("panel.pipe", "30s")
    with open("panel.pipe", "wb", buffering=0) as pipe:  # This waits for the program to open it.
        pipe.write(b'{"judges": [')
        process.send_signal(kind)
        ending = (*process.communicate(timeout=5), process.returncode)
    assert ending == ("", INTERRUPTED, -kind), ending

# Once the judging has ended, Ctrl-C doesn't lose a result that's read late, or that's never read.
process, reader = interrupt_stuck_result()
assert reader.read().lstrip(".") == WHOLE and process.wait(timeout=20) == 0

process, reader = interrupt_stuck_result()
_, stderr = process.communicate(timeout=20)
assert process.returncode == 4, (process.returncode, stderr)

# The runtime adds a line after these, to say that the write ran out of time.
STUCK = 'panel: couldn\'t write the result: "standard output": it was stopped\n'
assert stderr.startswith(STUCK + WHOLE), stderr
assert reader.read().lstrip(".") == ""
