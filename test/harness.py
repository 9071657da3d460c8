# What test/mail.py and slow/many_tries.py share: a real mail relay, and calls to the built server.
import base64, contextlib, email, email.policy, json, re, socketserver, threading, urllib.request

ADMIN = "an-admin-token-for-the-tests"


class Relay(socketserver.ThreadingTCPServer):
    """Serves on a free loopback port until the script ends, and keeps its commands and logins.

    `on_recipient(to)` and `on_text(to, text)` return its replies. With None, it hangs up.
    """

    daemon_threads = True

    def __init__(self, on_recipient, on_text):
        super().__init__(("127.0.0.1", 0), Conversation)
        self.on_recipient, self.on_text = on_recipient, on_text
        self.port, self.commands, self.logins = self.server_address[1], [], []
        threading.Thread(target=self.serve_forever, daemon=True).start()


class Conversation(socketserver.StreamRequestHandler):
    def handle(self):
        with contextlib.suppress(ConnectionError):
            self.say("220 relay.example")
            for line in self.rfile:
                reply = self.reply_to(line.decode().strip())
                if reply is None:
                    return
                self.say(reply)

    def say(self, line):
        self.wfile.write(line.encode() + b"\r\n")

    def reply_to(self, command):
        verb, _, rest = command.partition(" ")
        self.server.commands.append(verb)
        if verb == "EHLO":
            return "250-relay.example\r\n250 AUTH PLAIN"
        if verb == "AUTH":
            self.server.logins.append(base64.b64decode(rest.split()[1]))
            return "235 ok"
        if verb == "RCPT":
            self.to = re.search("<(.*)>", rest)[1]
            return self.server.on_recipient(self.to)
        if verb == "DATA":
            self.say("354 go on")
            return self.take_text()
        return "250 ok"

    # Returns None if the server hangs up before the line that completes the text.
    def take_text(self):
        lines = []
        for line in self.rfile:
            if line == b".\r\n":
                message = email.message_from_bytes(b"".join(lines), policy=email.policy.default)
                return self.server.on_text(self.to, message.get_content())
            lines.append(line)


def caller(url):
    """Returns a function that calls the server. Any status but a 2xx raises an error."""

    def call(method, path, body=None, token=ADMIN):
        headers = {"authorization": "Bearer " + token, "content-type": "application/json"}
        data = None if method == "GET" else json.dumps(body or {}).encode()
        request = urllib.request.Request(url + path, data, headers, method=method)
        reply = urllib.request.urlopen(request)
        text = reply.read().decode()
        return json.loads(text) if reply.headers.get_content_type() == "application/json" else text

    return call
