#!/usr/bin/env python3
"""Runs the built program, $PROGRAM, against a device whose replies are written byte by byte.

Judges ann, bo, cy and di send 6, 7, 7.5 and 8. The fifth, ed, has the device that's being tried.
A device is a function of a request's body, which yields the pieces of its response."""
import collections
import concurrent.futures
import itertools
import os
import socketserver
import ssl
import subprocess
import threading
import time

import program
from program import PORTS

FOUR = {"ann": 6, "bo": 7, "cy": 7.5, "di": 8}
INVALID = "no score (sent a reply that isn't a valid score)"
CHUNKED = b"transfer-encoding: chunked\r\n"
LIMIT = 65_536


class Handler(socketserver.StreamRequestHandler):
    def handle(self):
        try:
            _, path, _ = self.rfile.readline().decode().split()
            headers = dict(line.split(b":", 1) for line in iter(self.rfile.readline, b"\r\n"))
            for piece in program.devices[path](self.rfile.read(int(headers[b"content-length"]))):
                self.wfile.write(piece)
        except (OSError, ValueError):
            pass  # The program has closed the connection.


class Server(socketserver.ThreadingTCPServer):
    allow_reuse_address = daemon_threads = True
    request_queue_size = 2048


class TlsServer(Server):
    """Closes each connection without TLS's close_notify, as Python does by default."""

    def __init__(self, *arguments):
        super().__init__(*arguments)
        subprocess.run(
            "openssl req -x509 -newkey ec -pkeyopt ec_paramgen_curve:prime256v1 -nodes -days 2"
            " -subj /CN=desk -addext subjectAltName=IP:127.0.0.1"
            " -addext basicConstraints=critical,CA:FALSE -keyout key.pem -out cert.pem".split(),
            check=True,
            capture_output=True,
        )
        os.environ["SSL_CERT_FILE"] = os.path.abspath("cert.pem")
        context = ssl.SSLContext(ssl.PROTOCOL_TLS_SERVER)
        context.load_cert_chain("cert.pem", "key.pem")
        self.socket = context.wrap_socket(
            self.socket, server_side=True, do_handshake_on_connect=False
        )


def reply(ballot, judge="ed", score=7):
    return b'{"ballot": %s, "judge": "%s", "score": %s}' % (
        ballot, judge.encode(), str(score).encode(),
    )


def head(status=200, header=b""):
    return b"HTTP/1.1 %d -\r\nconnection: close\r\n%s\r\n" % (status, header)


def with_length(body, status=200):
    return head(status, b"content-length: %d\r\n" % len(body)) + body


def chunked(body, status=200):
    parts = [body[at : at + 1000] for at in range(0, len(body), 1000)] + [b""]
    return head(status, CHUNKED) + b"".join(b"%x\r\n%s\r\n" % (len(part), part) for part in parts)


def with_no_length(body, status=200):
    return head(status) + body


FRAMINGS = [with_length, chunked, with_no_length]


def at_once(judge):
    return lambda ballot: [with_length(reply(ballot, judge, FOUR[judge]))]


Run = collections.namedtuple("Run", "exit_code lines cpu_seconds")


def run(ed, deadline="1s", others=at_once, scheme="http"):
    return run_panel({**{name: others(name) for name in FOUR}, "ed": ed}, deadline, scheme)


def run_panel(panel, deadline, scheme):
    process = program.start(program.write_panel(panel, scheme), deadline, stderr=subprocess.STDOUT)
    lines = process.stdout.read().splitlines()
    _, status, usage = os.wait4(process.pid, 0)
    return Run(os.waitstatus_to_exitcode(status), lines, usage.ru_utime + usage.ru_stime)


def expect(result, said_of_ed, case=""):
    average = "7.167" if said_of_ed == "7" else "7.25"
    ending = (result.exit_code, result.lines[0], result.lines[-1])
    assert ending == (0, f"dive-7: {average}", f"  ed: {said_of_ed}"), (case, result)


def for_each(check, *choices):
    """Checks every combination, a few at a time, since most of them wait for the deadline."""
    with concurrent.futures.ThreadPoolExecutor(8) as pool:
        list(pool.map(lambda case: check(*case), itertools.product(*choices)))


def many_keys(count):
    return b"{" + b'"":0,' * count + b'"":0}'


def check_large_reply_before_the_deadline():
    """Ed's 16.5 MB comes at 1.82 s of 2 s, and the others' scores at 1.88 s."""
    large = with_length(many_keys(3_300_000))

    def held_until(seconds, device):
        def held(ballot):
            time.sleep(max(began + seconds - time.monotonic(), 0))
            yield from device(ballot)

        return held

    ed = held_until(1.82, lambda _: [large])
    began = time.monotonic()
    expect(run(ed, "2s", lambda judge: held_until(1.88, at_once(judge))), INVALID)


def endless(start, unit):
    return lambda _: itertools.chain([start], itertools.repeat(unit * 1000))


COSTLY = {
    "endless interim responses": endless(b"", b"HTTP/1.1 100 Continue\r\n\r\n"),
    "endless headers": endless(b"HTTP/1.1 200 OK\r\n", b"a: b\r\n"),
    "endless body": endless(head(), b" " * 100),
    "endless tiny chunks": endless(head(200, CHUNKED), b"1\r\n \r\n"),
    "endless chunk extensions": endless(head(200, CHUNKED), b"1" + b";a=b" * 250 + b"\r\n \r\n"),
    "endless trailers": endless(head(200, CHUNKED) + b"0\r\n", b"a: b\r\n"),
    "16.5 MB of keys": lambda _: [with_length(many_keys(3_300_000))],
    "keys within the limit": lambda _: [with_length(many_keys(13_000))],
    "deep nesting": lambda _: [with_length(b'{"a":' + b"[" * 65_000)],
    "a long score": lambda ballot: [with_length(reply(ballot, score="7" * 65_000))],
    "a long exponent": lambda ballot: [with_length(reply(ballot, score="1e-" + "9" * 18))],
}


def check_costly_reply(kind):
    """While the program works on one reply it reads no other. A score may have just 0.1 s to be
    read, so no reply may take half of that."""
    requests = []

    def ed(ballot):
        requests.append(ballot)
        return COSTLY[kind](ballot)

    result = run(ed)
    assert result.exit_code == 0 and result.lines[0] == "dive-7: 7.25", (kind, result)
    assert result.cpu_seconds < 0.05 * len(requests), (kind, len(requests), result)


def check_size(scheme, frame, size, status):
    result = run(lambda ballot: [frame(reply(ballot).ljust(size), status)], scheme=scheme)
    said = {
        200: "7" if size <= LIMIT else INVALID,
        202: "no score (still deciding)",
        503: "no score (answered with status 503)",
    }
    expect(result, said[status], (scheme, frame, size, status))


def check_score_after_large_reply():
    sizes = [LIMIT + 1]
    expect(run(lambda ballot: [with_length(reply(ballot).ljust(sizes.pop() if sizes else 0))]), "7")


def check_no_length_over_https():
    def cut_off(ballot):
        return [with_no_length(reply(ballot, score=7.5).removesuffix(b".5}"))]

    expect(run(lambda ballot: [with_no_length(reply(ballot))], "2s", scheme="https"), "7")
    expect(run(cut_off, "2s", scheme="https"), INVALID)


def check_every_cut(scheme, frame):
    """Judge N's first response has 7, and lacks its last N bytes. The next is whole, and has 8."""

    def device(missing):
        asked = itertools.count()

        def answer(ballot):
            if next(asked) > 0:
                return [with_length(reply(ballot, f"j{missing}", 8))]

            response = frame(reply(ballot, f"j{missing}", 7) + b" ")
            assert len(response) < len(panel)
            return [response[: max(len(response) - missing, 0)]]

        return answer

    # Only a stated length or a last chunk can show that the closing space is missing.
    spare = 1 if frame is with_no_length else 0
    panel = {f"j{missing}": device(missing) for missing in range(220)}
    result = run_panel(panel, "40s", scheme)
    expected = [f"  j{missing}: {7 if missing <= spare else 8}" for missing in range(len(panel))]
    assert result.lines[2:] == expected, (scheme, frame, set(result.lines) - set(expected))


def check_large_panel_of_largest_replies():
    def device(judge):
        return lambda ballot: [chunked(reply(ballot, judge).ljust(LIMIT))]

    result = run_panel({f"j{seat}": device(f"j{seat}") for seat in range(500)}, "40s", "http")
    assert result.lines[1].startswith("First round: 500 of 500"), result.lines[:2]


for server_class, port in [(Server, PORTS["http"]), (TlsServer, PORTS["https"])]:
    server = server_class(("127.0.0.1", port), Handler)
    threading.Thread(target=server.serve_forever, daemon=True).start()

check_large_reply_before_the_deadline()
for_each(check_every_cut, PORTS, FRAMINGS)
for_each(check_costly_reply, COSTLY)
for_each(check_size, PORTS, FRAMINGS, [LIMIT, LIMIT + 1, 100_000], [200, 202, 503])
check_score_after_large_reply()
check_no_length_over_https()
check_large_panel_of_largest_replies()
