#!/usr/bin/env python3
# Runs the built server against a real relay, for what a scene's fake doesn't show: mail without TLS
# on this machine and never off it, the login, a relay's own words, and a browser's headers.
import base64, contextlib, email, email.policy, json, os, re, socketserver, subprocess, threading
import time, urllib.request

URL, SITE = os.environ["URL"], "http://recovery.work.example"
ADMIN = "an-admin-token-for-the-tests"
emails, logins, commands, refusals = [], [], [], {}


class Relay(socketserver.StreamRequestHandler):
    def say(self, line):
        self.wfile.write(line.encode() + b"\r\n")

    def handle(self):
        with contextlib.suppress(ConnectionError):
            self.converse()

    def converse(self):
        self.say("220 relay.example")
        for line in self.rfile:
            verb, _, rest = line.decode().strip().partition(" ")
            commands.append(verb)
            if verb == "EHLO":
                self.say("250-relay.example\r\n250 AUTH PLAIN")
            elif verb == "AUTH":
                logins.append(base64.b64decode(rest.split()[1]))
                self.say("235 ok")
            elif verb == "RCPT":
                to = rest[rest.index("<") + 1 : rest.index(">")]
                self.say(refusals.pop(to, "250 ok"))
            elif verb == "DATA":
                self.say("354 go on")
                self.take_email(to)
            else:
                self.say("250 ok")

    def take_email(self, to):
        lines = []
        for line in self.rfile:
            if line == b".\r\n":
                message = email.message_from_bytes(b"".join(lines), policy=email.policy.default)
                emails.append((to, message.get_content()))
                return self.say(refusals.pop("text", "250 ok").format(link=link_in(emails[-1][1])))
            lines.append(line)


def link_in(text):
    return "".join(re.findall(r"http://\S+", text))


def call(method, path, body=None, token=ADMIN):
    headers = {"authorization": "Bearer " + token, "content-type": "application/json"}
    request = urllib.request.Request(URL + path, json.dumps(body or {}).encode(), headers)
    request.method = method
    if method == "GET":
        request.data = None
    return json.loads(urllib.request.urlopen(request).read() or "null")


def start(smtp, **more):
    settings = {"ADMIN_TOKENS": "root:" + ADMIN, "MAIL_FROM": "recovery@work.example"}
    env = {**os.environ, **settings, "SMTP": smtp, "PUBLIC_URL": SITE, **more}
    log = open("log", "a")
    server = subprocess.Popen([os.environ["PROGRAM"]], env=env, stdout=subprocess.PIPE, stderr=log)
    assert server.stdout.readline(), "the server didn't start"
    return server


def soon(is_done):
    deadline = time.time() + 30
    while not is_done():
        assert time.time() < deadline, (emails, notices(), open("log").read())
        time.sleep(0.05)


def notices():
    return [notice["state"] for notice in call("GET", "/recoveries")["recoveries"][0]["notices"]]


def set_contacts(*contacts):
    call("PUT", "/accounts/ann/contacts", {"contacts": contacts})


socketserver.ThreadingTCPServer.daemon_threads = True
relay = socketserver.ThreadingTCPServer(("127.0.0.1", 0), Relay)
threading.Thread(target=relay.serve_forever, daemon=True).start()
port = relay.server_address[1]

# This address reaches the relay too, but isn't one of those that mean "this machine".
server = start(f"0.0.0.0:{port}")
try:
    visit = {"name": "visit", "method": "desk", "strength": 1, "devices": []}
    call("PUT", "/policy", {"strength_needed": 1, "wait_seconds": 3600, "proofs": [visit]})
    call("POST", "/accounts", {"name": "ann"})
    set_contacts("a@home.example")
    claim = call("POST", "/recoveries", {"account": "ann"})
    verdict = {"account": "ann", "proof": "visit", "confirmed": True}
    call("POST", f"/recoveries/{claim['id']}/desk-check", verdict)
    soon(lambda: commands.count("EHLO") >= 2)
    assert "MAIL" not in commands and notices() == ["pending"]
    server.kill()
    server.wait()

    # A spam filter may quote the link that it objects to.
    refusals["text"] = "451 4.7.1 try {link} later"
    server = start(f"127.0.0.1:{port}", SMTP_LOGIN="mailer:p@ss:word@127.0.0.1")
    soon(lambda: notices() == ["sent"])
    assert len(emails) == 2 and set(logins) == {b"\0mailer\0p@ss:word"}

    # Each reply is given once, so an address ends up `sent` only if it's tried again.
    for number, (reply, state) in enumerate([
        ("550 No such user", "refused"),
        ("550 5.1.1 No such user", "refused"),
        ("553 Bad mailbox name", "refused"),
        ("450 4.2.0 Greylisted", "sent"),
        ("530 5.7.0 Sign in first", "sent"),
        ("554 5.7.1 Relay access denied", "sent"),
    ]):
        refusals[f"c{number}@home.example"] = reply
        set_contacts("a@home.example", f"c{number}@home.example")
        soon(lambda: notices()[1] != "pending")
        assert notices()[1] == state, reply

    # Over plain http, this is all that a browser says about the page that a form is on.
    link = link_in(emails[0][1])
    headers = {"host": "recovery.work.example", "origin": SITE}
    press = urllib.request.Request(link.replace(SITE, URL), b"", headers)
    assert b"has been canceled" in urllib.request.urlopen(press).read()
    assert call("GET", "/recovery", token=claim["token"])["status"] == "canceled"

    server.terminate()
    assert server.wait() == 0
    log = open("log").read() + server.stdout.read().decode()
    assert "didn't accept" in log
    assert len(re.findall(r"refused an email.*\bann\b.*\b55[03]\b", log)) == 3, log
    assert not any(link_in(text).rpartition("/")[2] in log for _, text in emails)
finally:
    server.kill()
