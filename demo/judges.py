"""Five pretend judges for demo/panel.json. They disagree at first, and leave after a minute."""
import http.server
import json
import threading

SCORES = {
    "first": {"ann": 7.5, "bo": 9, "cy": 5, "di": 8.5, "ed": 6},
    "review": {"ann": 7.5, "bo": 8, "cy": 7, "di": 8},  # Ed never decides.
}


class Device(http.server.BaseHTTPRequestHandler):
    def do_POST(self):
        ballot = json.loads(self.rfile.read(int(self.headers["content-length"])))
        judge = self.path.strip("/")
        score = SCORES[ballot["round"]].get(judge)
        reply = {"ballot": ballot, "judge": judge, "score": score}
        body = b"" if score is None else json.dumps(reply).encode()
        self.send_response(202 if score is None else 200)
        self.send_header("content-length", str(len(body)))
        self.end_headers()
        self.wfile.write(body)

    def log_message(self, *_):
        pass


server = http.server.ThreadingHTTPServer(("127.0.0.1", 8700), Device)
threading.Timer(60, server.shutdown).start()
server.serve_forever()
