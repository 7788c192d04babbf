"""Starts the built server for a script, and calls its exports."""
import contextlib, json, os, re, socket, subprocess, sys, tarfile, tempfile, time, urllib.request, uuid
from fractions import Fraction

PASSWORD = "a-long-enough-password"


class Client:
    def __init__(self, port):
        self.port = port
        self.opener = urllib.request.build_opener(urllib.request.HTTPCookieProcessor())

    def call(self, name, /, **arguments):
        request = urllib.request.Request(
            f"http://127.0.0.1:{self.port}/_calls/{name}",
            json.dumps(arguments, default=float).encode(),
            {"content-type": "application/json", "idempotency-key": str(uuid.uuid4())},
        )
        with self.opener.open(request, timeout=30) as reply:
            return json.loads(reply.read() or "null", parse_float=Fraction)

    def sign_in(self, name):
        self.call("account/sign_in", email=f"{name}@example.com", password=PASSWORD)
        return self


def wait_for(log_path, pattern):
    for _ in range(300):
        with open(log_path) as log:
            if found := re.search(pattern, log.read()):
                return found
        time.sleep(0.1)
    sys.exit(f"the server never logged {pattern}")


@contextlib.contextmanager
def running(program, folder):
    """Gives the server's port. Its data is in folder/data, and its log and mail in folder/log."""
    with socket.create_server(("127.0.0.1", 0)) as probe:
        port = probe.getsockname()[1]
    settings = {
        "PORT": str(port),
        "SMTP": "log",
        "DATA": f"{folder}/data",
        "ADMIN_EMAIL": "admin@example.com",
        "ADMIN_PASSWORD": PASSWORD,
    }
    with open(f"{folder}/log", "w") as log:
        server = subprocess.Popen([program], env=os.environ | settings, stdout=log, stderr=log)
        try:
            wait_for(log.name, "listening")
            yield port
        finally:
            server.terminate()
            server.wait()


@contextlib.contextmanager
def saved_before(change):
    """Unpacks before_CHANGE.tar.gz, and gives a function that starts the script's program on it.

    Each start finds what the last one left.
    """
    with tempfile.TemporaryDirectory() as folder:
        with tarfile.open(os.path.join(os.path.dirname(__file__), f"before_{change}.tar.gz")) as saved:
            saved.extractall(folder)
        yield lambda: running(sys.argv[1], folder)
