"""SMTP relays on the loopback address, with real TLS, which end with the script that made them."""
import base64
import contextlib
import email
import socket
import ssl
import subprocess
import threading
import time

PASSWORD = "correct-horse-battery"


def make_certificate(name="relay"):
    """Writes NAME.key and NAME.pem, and returns the latter, which a run can be told to trust.

    A Relay only uses the pair named "relay", so a run that trusts another won't trust the Relay.
    """
    command = (
        "openssl req -x509 -newkey ec -pkeyopt ec_paramgen_curve:P-256 -nodes -days 2"
        " -subj /CN=relay -addext subjectAltName=IP:127.0.0.1"
        f" -addext basicConstraints=critical,CA:FALSE -keyout {name}.key -out {name}.pem"
    )
    subprocess.run(command.split(), check=True, capture_output=True)
    return f"{name}.pem"


def listen():
    """Returns a listener on a free port, and its address."""
    listener = socket.create_server(("127.0.0.1", 0))
    return listener, f"127.0.0.1:{listener.getsockname()[1]}"


class SilentRelay:
    """Greets one run, and then says nothing more."""

    def __init__(self):
        self.tls = "off"
        self.listener, self.address = listen()
        self.listener.settimeout(30)

    @contextlib.contextmanager
    def keeping_silent(self):
        """Yields what --verbose has shown once the run is waiting, and then hangs up."""
        with self.listener, self.listener.accept()[0] as connection:
            connection.sendall(b"220 ready\r\n")
            assert connection.makefile("rb").readline() == b"EHLO example.com\r\n"
            yield f"* connecting to {self.address}\n< 220 ready\n> EHLO example.com\n".encode()


class Relay:
    def __init__(self, tls):
        self.tls = tls
        self.extensions = "250 AUTH PLAIN"  # how its reply to EHLO ends
        self.refused = set()  # recipients to refuse
        self.confirms = True  # whether it replies to a whole message, or hangs up
        self.overrides = {}  # replies to give in place of the usual, by the start of a command
        self.trickles = False  # whether its replies go a byte at a time
        self.last_words = {}  # bytes to send before it hangs up, by "greeting" or a command's verb
        self.before_confirming = lambda mail: None  # called with each mail that it's accepting
        self.conversations = []  # the commands of each connection
        self.logins = []
        self.mails = []  # (recipients, message)
        self.listener, self.address = listen()
        threading.Thread(target=self.serve, daemon=True).start()

    def inbox(self, recipient):
        return [" ".join(mail["Subject"].split()) for to, mail in self.mails if recipient in to]

    def wait_for_mails(self, count, case):
        deadline = time.monotonic() + 30
        while len(self.mails) < count:
            assert time.monotonic() < deadline, f"{len(self.mails)} of {count} mails came: {case}"
            time.sleep(0.02)

    def serve(self):
        while True:
            connection, _ = self.listener.accept()
            connection.settimeout(30)
            connection.setsockopt(socket.IPPROTO_TCP, socket.TCP_NODELAY, 1)
            try:
                self.converse(connection)
            except OSError:
                pass  # The program hung up, and the script checks what it had sent.

    def secure(self, connection):
        context = ssl.SSLContext(ssl.PROTOCOL_TLS_SERVER)
        context.load_cert_chain("relay.pem", "relay.key")
        return context.wrap_socket(connection, server_side=True)

    def converse(self, connection):
        self.conversations.append([])
        if self.tls == "implicit":
            connection = self.secure(connection)
        lines, recipients = connection.makefile("rb"), []

        def reply(text):
            data = text.encode() + b"\r\n"
            if not self.trickles:
                return connection.sendall(data)
            for byte in data:
                connection.sendall(bytes([byte]))
                time.sleep(0.002)

        def hang_up(stage):
            connection.sendall(self.last_words[stage])
            lines.close()
            connection.close()

        def ask(prompt):
            reply(f"334 {base64.b64encode(prompt).decode()}")
            return base64.b64decode(lines.readline()).decode()

        if "greeting" in self.last_words:
            return hang_up("greeting")
        reply(self.overrides.get("greeting", "220 ready"))
        while line := lines.readline().decode().strip():
            self.conversations[-1].append(line)
            verb = line.split()[0]
            if verb in self.last_words:
                return hang_up(verb)
            starts = [start for start in self.overrides if line.startswith(start)]
            if starts:
                reply(self.overrides[starts[0]])
            elif verb == "EHLO":
                offer = "250-STARTTLS\r\n" if self.tls == "starttls" else ""
                reply(f"250-relay\r\n{offer}{self.extensions}")
            elif verb == "STARTTLS":
                reply("220 go ahead")
                connection = self.secure(connection)
                lines = connection.makefile("rb")
            elif verb == "AUTH":
                if line == "AUTH LOGIN":
                    user, password = ask(b"Username:"), ask(b"Password:")
                else:
                    _, user, password = base64.b64decode(line.split()[2]).decode().split("\0")
                self.logins.append((user, password))
                reply("235 welcome" if password == PASSWORD else f"535 {password} is wrong: {line}")
            elif verb == "RCPT":
                recipient = line[line.index("<") + 1 : line.index(">")]
                if recipient in self.refused:
                    reply("450 mailbox \x1b[2J busy")
                else:
                    recipients.append(recipient)
                    reply("250 ok")
            elif verb == "DATA" and not recipients:
                reply("554 no valid recipients")
            elif verb == "DATA":
                reply("354 go ahead")
                message = b""
                while (part := lines.readline()) not in (b".\r\n", b""):
                    message += part
                if "message" in self.overrides:
                    reply(self.overrides["message"])
                    continue
                self.mails.append((recipients, email.message_from_bytes(message)))
                self.before_confirming(self.mails[-1][1])
                if not self.confirms:
                    break
                reply("250 queued")
            else:
                reply("221 bye" if verb == "QUIT" else "250 ok")
        lines.close()
        connection.close()
