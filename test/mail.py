#!/usr/bin/env python3
# Runs the built server against a real relay, for what a scene's fake doesn't show: mail without TLS
# on this machine and never off it, the login, a relay's own words, and a browser's headers.
import os, re, subprocess, time, urllib.request
from harness import ADMIN, Relay, caller

URL, SITE = os.environ["URL"], "http://recovery.work.example"
call = caller(URL)
emails, refusals = [], {}


def take_email(to, text):
    emails.append((to, text))
    return refusals.pop("text", "250 ok").format(link=link_in(text))


def link_in(text):
    return "".join(re.findall(r"http://\S+", text))


def start(smtp, **more):
    settings = {"ADMIN_TOKENS": "root:" + ADMIN, "MAIL_FROM": "recovery@work.example"}
    env = {**os.environ, **settings, "SMTP": smtp, "PUBLIC_URL": SITE, **more}
    log = open("log", "a")
    server = subprocess.Popen([os.environ["PROGRAM"]], env=env, stdout=subprocess.PIPE, stderr=log)
    assert server.stdout.readline(), "the server didn't start"
    return server


def soon(is_done):
    deadline = time.time() + 30
    while not is_done():
        assert time.time() < deadline, (emails, notices(), open("log").read())
        time.sleep(0.05)


def notices():
    return [notice["state"] for notice in call("GET", "/recoveries")["recoveries"][0]["notices"]]


def set_contacts(*contacts):
    call("PUT", "/accounts/ann/contacts", {"contacts": contacts})


relay = Relay(on_recipient=lambda to: refusals.pop(to, "250 ok"), on_text=take_email)

# This address reaches the relay too, but isn't one of those that mean "this machine".
server = start(f"0.0.0.0:{relay.port}")
try:
    visit = {"name": "visit", "method": "desk", "strength": 1, "devices": []}
    call("PUT", "/policy", {"strength_needed": 1, "wait_seconds": 3600, "proofs": [visit]})
    call("POST", "/accounts", {"name": "ann"})
    set_contacts("a@home.example")
    claimant = call("POST", "/recoveries", {"account": "ann"})
    verdict = {"account": "ann", "proof": "visit", "confirmed": True}
    call("POST", f"/recoveries/{claimant['id']}/desk-check", verdict)
    soon(lambda: relay.commands.count("EHLO") >= 2)
    assert "MAIL" not in relay.commands and notices() == ["pending"]
    server.kill()
    server.wait()

    # A spam filter may quote the link that it objects to.
    refusals["text"] = "451 4.7.1 try {link} later"
    server = start(f"127.0.0.1:{relay.port}", SMTP_LOGIN="mailer:p@ss:word@127.0.0.1")
    soon(lambda: notices() == ["sent"])
    assert len(emails) == 2 and set(relay.logins) == {b"\0mailer\0p@ss:word"}

    # Each reply is given once, so an address ends up `sent` only if it's tried again.
    for number, (reply, state) in enumerate([
        ("550 No such user", "refused"),
        ("550 5.1.1 No such user", "refused"),
        ("553 Bad mailbox name", "refused"),
        ("450 4.2.0 Greylisted", "sent"),
        ("530 5.7.0 Sign in first", "sent"),
        ("554 5.7.1 Relay access denied", "sent"),
    ]):
        refusals[f"c{number}@home.example"] = reply
        set_contacts("a@home.example", f"c{number}@home.example")
        soon(lambda: notices()[1] != "pending")
        assert notices()[1] == state, reply

    # Over plain http, this is all that a browser says about the page that a form is on.
    link = link_in(emails[0][1])
    headers = {"host": "recovery.work.example", "origin": SITE}
    press = urllib.request.Request(link.replace(SITE, URL), b"", headers)
    assert b"has been canceled" in urllib.request.urlopen(press).read()
    assert call("GET", "/recovery", token=claimant["token"])["status"] == "canceled"

    server.terminate()
    assert server.wait() == 0
    log = open("log").read() + server.stdout.read().decode()
    assert "didn't accept" in log
    assert len(re.findall(r"refused an email.*\bann\b.*\b55[03]\b", log)) == 3, log
    assert not any(link_in(text).rpartition("/")[2] in log for _, text in emails)
finally:
    server.kill()
