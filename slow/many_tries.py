#!/usr/bin/env python3
# Has the built server make as many failed tries at one recovery's notices as 90 days would bring,
# and then uses its links and the other requests that touch it. Run it after `stet build`, as
# `slow/many_tries.py tmp/main`.
#
# The clock can't be hurried, so each round calls off the wait, and the next has new notices.
import pathlib, queue, re, socket, subprocess, sys, tempfile

sys.path.insert(0, str(pathlib.Path(__file__).resolve().parent.parent / "test"))
from harness import ADMIN, Relay, caller

ROUNDS = 13_000
CONTACTS = {
    "a@home.example": "250 ok",
    "b@home.example": "554 5.7.1 Message rejected as spam",
    "c@home.example": None,  # The relay hangs up.
}
texts = queue.Queue()


def take_email(to, text):
    texts.put((to, re.search(r"/object/\w+", text)[0]))
    return CONTACTS[to]


def need(strength):
    proof = {"method": "desk", "strength": 1, "devices": ["phone"]}
    proofs = [{**proof, "name": "call"}, {**proof, "name": "visit", "devices": []}]
    call("PUT", "/policy", {"strength_needed": strength, "wait_seconds": 7776000, "proofs": proofs})


relay = Relay(on_recipient=lambda to: "250 ok", on_text=take_email)
with socket.create_server(("127.0.0.1", 0)) as free:
    port = free.getsockname()[1]
call = caller(f"http://127.0.0.1:{port}")

folder = tempfile.TemporaryDirectory()
env = {
    "PORT": str(port),
    "DATA": folder.name,
    "ADMIN_TOKENS": "root:" + ADMIN,
    "SMTP": f"127.0.0.1:{relay.port}",
    "MAIL_FROM": "recovery@work.example",
    "PUBLIC_URL": "https://recovery.work.example",
}
server = subprocess.Popen([sys.argv[1]], env=env, stdout=subprocess.PIPE, stderr=subprocess.DEVNULL)
try:
    assert server.stdout.readline(), "the server didn't start"
    need(2)
    ann = call("POST", "/accounts", {"name": "ann"})["token"]
    call("PUT", "/accounts/ann/contacts", {"contacts": list(CONTACTS)})
    claimant = call("POST", "/recoveries", {"account": "ann"})
    verdict = {"account": "ann", "proof": "visit", "confirmed": True}
    call("POST", f"/recoveries/{claimant['id']}/desk-check", verdict)

    links = {to: [] for to in CONTACTS}
    for _ in range(ROUNDS):
        need(2)
        need(1)
        for _ in CONTACTS:
            to, link = texts.get(timeout=30)
            links[to].append(link)

    for link in sum(links.values(), []):
        assert "Cancel this recovery" in call("GET", link)

    call("POST", "/me/lost", {"devices": ["phone"]}, token=ann)
    call("POST", "/accounts/ann/backup-codes")
    call("PUT", "/accounts/ann/contacts", {"contacts": ["a@home.example", "c@home.example"]})
    assert "has been canceled" in call("POST", links["c@home.example"][-1])
    assert call("GET", "/recovery", token=claimant["token"])["status"] == "canceled"
    call("POST", f"/me/recoveries/{claimant['id']}/cancel", token=ann)
    print("passed")
finally:
    server.kill()
    server.wait()
