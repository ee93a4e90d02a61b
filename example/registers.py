"""A stand-in for both registers, to try the program against. It keeps everything in memory.

    python3 registers.py PORT

serves /municipal and /cooperative on the loopback address for ten minutes, with the tenants in
./applications.csv. Any other apartment is empty. It accepts any token.
"""
import csv
import http.server
import json
import sys
import threading
import time


class Register:
    def __init__(self):
        self.tenants = {}  # by apartment, with None for one that was left empty
        self.holds = {}  # by id: the terms, and when they lapse
        self.ended = {}  # by id: "confirmed" or "released"

    def call(self, method, id, terms):
        if id in self.ended:
            return 200, {"state": self.ended[id]}

        now = time.monotonic()
        self.holds = {key: hold for key, hold in self.holds.items() if hold["until"] > now}
        if method == "PUT":
            return self.reserve(id, terms, now)

        hold = self.holds.pop(id, None)
        if method == "DELETE":
            self.ended[id] = "released"
        elif hold:
            self.tenants[hold["apartment"]] = hold["incoming"]
            self.ended[id] = "confirmed"
        else:
            return 410, {"state": "expired"}
        return 200, {"state": self.ended[id]}

    def reserve(self, id, terms, now):
        apartment = terms["apartment"]
        outgoing = terms["outgoing"]
        if self.tenants.get(apartment) != outgoing:
            reason = "it has a tenant" if outgoing is None else f"{outgoing} isn't the tenant"
            return 409, {"state": "refused", "reason": reason}
        if any(key != id and hold["apartment"] == apartment for key, hold in self.holds.items()):
            return 409, {"state": "refused", "reason": "it's reserved for someone else"}

        self.holds[id] = {**terms, "until": now + terms["hold_seconds"]}
        return 200, {"state": "held", "seconds_left": terms["hold_seconds"]}


class Handler(http.server.BaseHTTPRequestHandler):
    def answer(self):
        name, _, id = self.path.split("/")[1:4]
        terms = json.loads(self.rfile.read(int(self.headers.get("Content-Length", 0))) or "{}")
        status, reply = self.server.registers[name].call(self.command, id, terms)
        body = json.dumps({"register": name, "id": id, **reply}).encode()
        self.server.before_reply(reply)
        self.send_response(status)
        self.send_header("Content-Length", str(len(body)))
        self.end_headers()
        self.wfile.write(body)

    do_PUT = do_POST = do_DELETE = answer

    def log_message(self, *_):
        pass


def start(port):
    server = http.server.HTTPServer(("127.0.0.1", port), Handler)
    server.registers = {"municipal": Register(), "cooperative": Register()}
    server.before_reply = lambda reply: None  # A test can make things go wrong here.
    with open("applications.csv", newline="") as sheet:
        for row in csv.DictReader(sheet):
            server.registers[row["register"]].tenants[row["apartment"]] = row["household"]
    threading.Thread(target=server.serve_forever, daemon=True).start()
    return server


if __name__ == "__main__":
    start(int(sys.argv[1]))
    time.sleep(600)
