#!/usr/bin/env python3
# Has the built server make as many failed tries at one recovery's notices as 90 days would bring,
# and then uses its links and the other requests that touch it. Run it after `stet build`, as
# `slow/many_tries.py tmp/main`.
#
# The clock can't be hurried, so each round calls off the wait, and the next has new notices.
import contextlib, json, queue, re, socket, socketserver, subprocess, sys, tempfile, threading
import urllib.request

ROUNDS = 13_000
ADMIN = "an-admin-token-for-the-tests"
CONTACTS = {
    "a@home.example": "250 ok",
    "b@home.example": "554 5.7.1 Message rejected as spam",
    "c@home.example": None,  # The relay hangs up.
}
texts = queue.Queue()


class Relay(socketserver.StreamRequestHandler):
    def say(self, line):
        self.wfile.write(line.encode() + b"\r\n")

    def handle(self):
        with contextlib.suppress(ConnectionError):
            self.converse()

    def converse(self):
        self.say("220 relay.example")
        for line in self.rfile:
            if line.startswith(b"RCPT"):
                to = re.search("<(.*)>", line.decode())[1]
            if line != b"DATA\r\n":
                self.say("250 ok")
                continue

            self.say("354 go on")
            text = ""
            while (line := self.rfile.readline()) != b".\r\n":
                if not line:
                    return
                text += line.decode()
            texts.put((to, re.search(r"/object/\w+", text)[0]))
            if CONTACTS[to] is None:
                return
            self.say(CONTACTS[to])


# Any status but a 2xx raises an error.
def call(method, path, body=None, token=ADMIN):
    headers = {"authorization": "Bearer " + token, "content-type": "application/json"}
    data = None if method == "GET" else json.dumps(body or {}).encode()
    request = urllib.request.Request(f"http://127.0.0.1:{port}{path}", data, headers, method=method)
    return urllib.request.urlopen(request).read().decode()


def need(strength):
    proof = {"method": "desk", "strength": 1, "devices": ["phone"]}
    proofs = [{**proof, "name": "call"}, {**proof, "name": "visit", "devices": []}]
    call("PUT", "/policy", {"strength_needed": strength, "wait_seconds": 7776000, "proofs": proofs})


socketserver.ThreadingTCPServer.daemon_threads = True
relay = socketserver.ThreadingTCPServer(("127.0.0.1", 0), Relay)
threading.Thread(target=relay.serve_forever, daemon=True).start()
with socket.create_server(("127.0.0.1", 0)) as free:
    port = free.getsockname()[1]

folder = tempfile.TemporaryDirectory()
env = {
    "PORT": str(port),
    "DATA": folder.name,
    "ADMIN_TOKENS": "root:" + ADMIN,
    "SMTP": f"127.0.0.1:{relay.server_address[1]}",
    "MAIL_FROM": "recovery@work.example",
    "PUBLIC_URL": "https://recovery.work.example",
}
server = subprocess.Popen([sys.argv[1]], env=env, stdout=subprocess.PIPE, stderr=subprocess.DEVNULL)
try:
    assert server.stdout.readline(), "the server didn't start"
    need(2)
    ann = json.loads(call("POST", "/accounts", {"name": "ann"}))["token"]
    call("PUT", "/accounts/ann/contacts", {"contacts": list(CONTACTS)})
    claim = json.loads(call("POST", "/recoveries", {"account": "ann"}))
    verdict = {"account": "ann", "proof": "visit", "confirmed": True}
    call("POST", f"/recoveries/{claim['id']}/desk-check", verdict)

    links = {to: [] for to in CONTACTS}
    for _ in range(ROUNDS):
        need(2)
        need(1)
        for _ in CONTACTS:
            to, link = texts.get(timeout=30)
            links[to].append(link)

    for link in sum(links.values(), []):
        assert "Cancel this recovery" in call("GET", link)

    call("POST", "/me/lost", {"devices": ["phone"]}, token=ann)
    call("POST", "/accounts/ann/backup-codes")
    call("PUT", "/accounts/ann/contacts", {"contacts": ["a@home.example", "c@home.example"]})
    assert "has been canceled" in call("POST", links["c@home.example"][-1])
    assert json.loads(call("GET", "/recovery", token=claim["token"]))["status"] == "canceled"
    call("POST", f"/me/recoveries/{claim['id']}/cancel", token=ann)
    print("passed")
finally:
    server.kill()
    server.wait()
