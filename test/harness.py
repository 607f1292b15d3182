"""Runs two copies of the built server on one database, beside a real SMTP relay."""
import contextlib, email, email.policy, json, os, re
import socketserver, subprocess, threading, time, urllib.error, urllib.request

PASSWORD = "a password for this test"
PORTS = [int(os.environ["PORT"]), int(os.environ["PORT"]) + 1]

taken = []  # (amendment id, address) for each email that was completed
refused = set()  # addresses that the relay doesn't take


class Relay(socketserver.StreamRequestHandler):
    def handle(self):
        self.wfile.write(b"220 relay\r\n")
        for line in self.rfile:
            if line.startswith(b"QUIT"):
                return
            if line.startswith(b"RCPT") and re.search(rb"<(.*)>", line)[1].decode() in refused:
                self.wfile.write(b"550 5.1.1 no such user\r\n")
                continue
            if line.startswith(b"DATA"):
                self.wfile.write(b"354 go on\r\n")
                if not self.take_email():
                    return
            self.wfile.write(b"250 ok\r\n")

    def take_email(self):
        lines = []
        for line in self.rfile:
            if line == b".\r\n":
                mail = email.message_from_bytes(b"".join(lines), policy=email.policy.default)
                amendment = int(re.search(r"amendment (\d+)", mail["subject"])[1])
                taken.append((amendment, mail["to"].addresses[0].addr_spec))
                return True
            lines.append(line)
        return False


def call(method, path, body=None, token="", copy=0, expect=(200, 201, 204)):
    request = urllib.request.Request(
        f"http://127.0.0.1:{PORTS[copy]}{path}",
        method=method,
        data=None if body is None else json.dumps(body).encode(),
        headers={"content-type": "application/json", "authorization": f"Bearer {token}"},
    )
    try:
        reply = urllib.request.urlopen(request, timeout=300)
    except urllib.error.HTTPError as refusal:
        reply = refusal
    text = reply.read()
    assert reply.status in expect, (method, path, reply.status, text[:300])
    return json.loads(text) if text.startswith(b"{") else None


def wait_until(condition, seconds):
    deadline = time.monotonic() + seconds
    while not condition():
        assert time.monotonic() < deadline, "it took too long"
        time.sleep(0.02)


def is_up(copy):
    try:
        call("GET", "/healthz", copy=copy)
        return True
    except (OSError, AssertionError):
        return False


@contextlib.contextmanager
def two_servers():
    """Starts the relay and both copies, and yields an admin's token."""
    socketserver.ThreadingTCPServer.daemon_threads = True
    socketserver.ThreadingTCPServer.request_queue_size = 64
    relay = socketserver.ThreadingTCPServer(("127.0.0.1", 0), Relay)
    threading.Thread(target=relay.serve_forever, daemon=True).start()
    settings = {
        **os.environ,
        "ADMIN_NAME": "admin",
        "ADMIN_PASSWORD": PASSWORD,
        "MAIL_FROM": "planning@example.com",
        "SMTP": f"127.0.0.1:{relay.server_address[1]}",
        "SMTP_TLS": "false",
    }
    with open("servers.log", "w") as log:
        servers = [
            subprocess.Popen([os.environ["PROGRAM"]], env={**settings, "PORT": str(port)}, stderr=log)
            for port in PORTS
        ]
    try:
        wait_until(lambda: is_up(0) and is_up(1), 60)
        yield call("POST", "/login", {"name": "admin", "password": PASSWORD})["token"]
    except BaseException:
        with open("servers.log") as log:
            print(*[line for line in log if "audit:" not in line][-20:], sep="")
        raise
    finally:
        for server in servers:
            server.terminate()
            server.wait()
