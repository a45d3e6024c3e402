#!/usr/bin/env python3
"""Runs the built program, $PROGRAM, with real sockets, a real clock and real signals.

A device is a function of a ballot, which returns an Answer. Each case makes its own devices."""
import collections
import http.server
import itertools
import json
import os
import signal
import subprocess
import threading
import time

import program

LARGEST = "9223372036854775.807"
THREE_SEVENS = (
    "dive-7: 7\nFirst round: 3 of 3 judges scored. Dropped 7 and 7. Spread 0, limit 1.5.\n"
    "  j0: 7\n  j1: 7\n  j2: 7\n"
)
INTERRUPTED = "dive-7: no result, as the run was interrupted before the judging ended\n"

# The body comes `lag` seconds after the response's headers.
Answer = collections.namedtuple("Answer", "score lag", defaults=[0])


class Handler(http.server.BaseHTTPRequestHandler):
    def do_POST(self):
        ballot = json.loads(self.rfile.read(int(self.headers["content-length"])))
        judge = self.path.split("/")[-1]
        score, lag = program.devices[self.path](ballot)
        body = f'{{"ballot": {json.dumps(ballot)}, "judge": "{judge}", "score": {score}}}'.encode()
        try:
            self.send_response(200)
            self.send_header("content-length", str(len(body)))
            self.end_headers()
            time.sleep(lag)
            self.wfile.write(body)
        except ConnectionError:
            pass  # The program has stopped waiting.

    def log_message(self, *_):
        pass


class Server(http.server.ThreadingHTTPServer):
    request_queue_size = 1024


def gives(first, review=7):
    return lambda ballot: Answer(first if ballot["round"] == "first" else review)


def lagging(_ballot):
    return Answer(7, lag=3.5)


def slipping(ballot):
    return Answer(6.5 if ballot.get("refused") == 65 else 65)


def losing_its_first_request():
    asked = itertools.count()

    def device(_ballot):
        if next(asked) == 0:
            time.sleep(60)
        return Answer(7)

    return device


class Holder:
    """A device that holds each request until it's released, and then gives 7."""

    def __init__(self):
        self.requests = threading.Semaphore(0)
        self.released = threading.Event()

    def __call__(self, _ballot):
        self.requests.release()
        self.released.wait(60)
        return Answer(7)

    def release(self):
        self.released.set()

    def wait_for_requests(self, count):
        assert all(self.requests.acquire(timeout=20) for _ in range(count))

    def expect_no_more_requests(self):
        assert not self.requests.acquire(blocking=False)


def start(devices, deadline, options="", stdout=subprocess.PIPE):
    """The judges are j0, j1 and so on."""
    panel = {f"j{seat}": device for seat, device in enumerate(devices)}
    return program.start(program.write_panel(panel), deadline, options, stdout)


def expect(process, code, stdout_start=None, stderr_part=""):
    stdout, stderr = process.communicate(timeout=50)
    is_right = stdout.startswith(stdout_start) if stdout_start else stdout == ""
    assert process.returncode == code and is_right and stderr_part in stderr, (
        process.returncode, stdout, stderr,
    )


def full_pipe():
    reader, writer = os.pipe()
    os.set_blocking(writer, False)
    try:
        while True:
            os.write(writer, b"." * 4096)
    except BlockingIOError:
        os.set_blocking(writer, True)
        return reader, writer


def interrupt_stuck_result():
    """Sends Ctrl-C once the judging has ended, while the result is waiting for its reader."""
    reader, writer = full_pipe()
    holder = Holder()
    holder.release()
    process = start([holder] * 3, "30s", stdout=writer)
    os.close(writer)
    holder.wait_for_requests(3)
    time.sleep(2)
    process.send_signal(signal.SIGINT)
    time.sleep(0.2)
    return process, os.fdopen(reader)


def check_review_settles_or_is_flagged():
    settling = [gives(1, 6), gives(3, 6.5), gives(7, 7), gives(9, 8)]
    expect(start(settling, "30s"), 0, "dive-7: 6.75\nReview", "a review is open")
    expect(start([gives(score, score) for score in [1, 3, 7, 9]], "30s"), 3, "dive-7: FLAGGED")


def check_large_panel():
    expect(start([gives(7)] * 500, "40s"), 0, "dive-7: 7\nFirst round: 500 of 500")
    expect(
        start([slipping] * 500, "40s", "--max-score 10 --step 0.5 --drop 5 --difficulty 3.4"),
        0,
        "dive-7: 6.5\nPoints: 66.30 at difficulty 3.4.\nFirst round: 500 of 500",
    )
    expect(
        start([gives(LARGEST)] * 500, "40s", "--step 0.001 --drop 0 --difficulty 10"),
        0,
        f"dive-7: {LARGEST}\nPoints: 276701161105643274.21 at difficulty 10.\n",
    )


def check_large_panel_by_hand():
    """No device is asked unless the scores bring a review."""
    holder = Holder()
    agreeing = " ".join(f"--score j{seat}={LARGEST}" for seat in range(500))
    expect(start([holder] * 500, "40s", agreeing), 0, f"dive-7: {LARGEST}\nFirst round: 500 of 500")
    holder.expect_no_more_requests()

    differing = " ".join(f"--score j{seat}={seat}" for seat in range(500))
    expect(
        start([gives(7, 6)] * 500, "40s", differing),
        0,
        "dive-7: 6\nReview: 500 of 500",
        "j499: 499 (by hand)",
    )


def check_lagging_device():
    """It stalls partway through every answer, but counts, and until then isn't called wrong."""
    devices = [gives(7), gives(7), lagging]
    expect(start(devices, "6s"), 0, "dive-7: 7\nFirst round: 3 of 3")
    expect(start(devices, "3400ms"), 1, stderr_part="didn't answer in time")


def check_lost_request():
    """The judge is asked again, and the request that died doesn't keep the round open."""
    began = time.monotonic()
    devices = [gives(7), gives(7), losing_its_first_request()]
    expect(start(devices, "30s"), 0, "dive-7: 7\nFirst round: 3 of 3")
    assert 3 <= time.monotonic() - began < 6


def check_silent_device():
    """The round lasts until the deadline, and goes on without that judge."""
    holder = Holder()
    began = time.monotonic()
    expect(start([gives(7)] * 4 + [holder], "2s"), 0, "dive-7: 7\nFirst round: 4 of 5")
    assert 2 <= time.monotonic() - began < 10

    # It was asked at the start, and once more in the last second.
    holder.wait_for_requests(2)
    holder.expect_no_more_requests()


def check_suspension_past_the_deadline():
    """The program doesn't count the late scores that it wakes to find."""
    holder = Holder()
    process = start([holder] * 3, "2s")
    holder.wait_for_requests(3)
    process.send_signal(signal.SIGSTOP)
    time.sleep(2.1)
    holder.release()
    time.sleep(0.3)
    process.send_signal(signal.SIGCONT)
    expect(process, 1, stderr_part="0 of 3 judges scored")


def check_ctrl_c_in_a_round():
    """The run ends by that signal, with no result."""
    holder = Holder()
    process = start([gives(7)] * 4 + [holder], "30s")
    holder.wait_for_requests(1)
    process.send_signal(signal.SIGINT)
    expect(process, -signal.SIGINT, stderr_part="interrupted")


def check_ctrl_c_around_the_last_score():
    """There's the whole result or the explanation, never both or neither."""
    for step in range(200):
        holder = Holder()
        process = start([gives(7), gives(7), holder], "30s")
        holder.wait_for_requests(1)
        holder.release()
        time.sleep(step * 5e-6)
        process.send_signal(signal.SIGINT)
        ending = (*process.communicate(timeout=20), process.returncode)
        assert ending in [(THREE_SEVENS, "", 0), ("", INTERRUPTED, -signal.SIGINT)], ending


def check_signal_while_reading_the_panel():
    """It's explained too while the panel's file is still coming, as from `<(curl …)`."""
    os.mkfifo("panel.pipe")
    for kind in [signal.SIGINT, signal.SIGTERM, signal.SIGHUP]:
        process = program.start("panel.pipe", "30s")
        with open("panel.pipe", "wb", buffering=0) as pipe:  # This waits for its reader.
            pipe.write(b'{"judges": [')
            process.send_signal(kind)
            ending = (*process.communicate(timeout=5), process.returncode)
        assert ending == ("", INTERRUPTED, -kind), ending


def check_ctrl_c_keeps_a_result_that_is_read_late():
    process, reader = interrupt_stuck_result()
    assert reader.read().lstrip(".") == THREE_SEVENS and process.wait(timeout=20) == 0


def check_ctrl_c_keeps_a_result_that_is_never_read():
    process, reader = interrupt_stuck_result()
    _, stderr = process.communicate(timeout=20)
    assert process.returncode == 4, (process.returncode, stderr)

    # The runtime adds a line after these, to say that the write ran out of time.
    stuck = 'panel: couldn\'t write the result: "standard output": it was stopped\n'
    assert stderr.startswith(stuck + THREE_SEVENS), stderr
    assert reader.read().lstrip(".") == ""


server = Server(("127.0.0.1", program.PORTS["http"]), Handler)
threading.Thread(target=server.serve_forever, daemon=True).start()

check_review_settles_or_is_flagged()
check_large_panel()
check_large_panel_by_hand()
check_lagging_device()
check_lost_request()
check_silent_device()
check_suspension_past_the_deadline()
check_ctrl_c_in_a_round()
check_ctrl_c_around_the_last_score()
check_signal_while_reading_the_panel()
check_ctrl_c_keeps_a_result_that_is_read_late()
check_ctrl_c_keeps_a_result_that_is_never_read()
