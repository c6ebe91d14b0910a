"""What the scripts in this folder share. With no #! line, this isn't run as one of them."""
import contextlib
import json
import os
import pathlib
import select
import subprocess
import sys

EXAMPLES = pathlib.Path(__file__).resolve().parent.parent / "examples"
sys.path.insert(0, str(EXAMPLES))
from station import NoReport, Station

PROGRAM = os.environ["PROGRAM"]
HOST = "127.0.0.1"
ALDER = EXAMPLES / "alder.json"
STATION = EXAMPLES / "station.py"
BALLOT = "SENATE CHEN ADAMS BAKER\n"  # of portion 103-F


def alder():
    return json.loads(ALDER.read_text())


def invent(*options):
    return json.loads(subprocess.check_output([PROGRAM, "invent", *options]))


def write_election(name, election):
    pathlib.Path(name).write_text(json.dumps(election))
    return name


def serve_command(election, record=None, port=0):
    command = [PROGRAM, "serve", "--listen", f"{HOST}:{port}", "--election", election]
    return command + ["--record", record] if record else command


def try_to_serve(election, record=None, port=0):
    """Runs a server that isn't expected to start, and returns how it ended."""
    return subprocess.run(serve_command(election, record, port), capture_output=True, text=True, timeout=20)


@contextlib.contextmanager
def server_process(election, record=None):
    """Yields the server's process and its port, and ends it with SIGKILL."""
    server = subprocess.Popen(serve_command(election, record), stdout=subprocess.PIPE, text=True)
    try:
        assert select.select([server.stdout], [], [], 40 if record else 20)[0], "it should start in seconds"
        yield server, int(server.stdout.readline().rpartition(":")[2])
    finally:
        server.kill()
        server.wait()


@contextlib.contextmanager
def serving(election, record=None):
    """Yields the port of a server that has to stay up."""
    with server_process(election, record) as (server, port):
        yield port
        assert server.poll() is None


def run_station(port, words, proof=""):
    """Runs the example station as a command, and returns its exit code and what it printed."""
    command = [sys.executable, STATION, f"{HOST}:{port}", *words.split()]
    outcome = subprocess.run(command, input=proof, capture_output=True, text=True, timeout=60)
    return outcome.returncode, outcome.stdout


def station_at(port):
    return Station(HOST, port, timeout=5)


class Interrupted(Station):
    """A station that calls `interrupt` once, before it asks for a second page."""

    def __init__(self, port, interrupt):
        super().__init__(HOST, port, timeout=5)
        self.interrupts = [interrupt]

    def page(self, verb, offset, operands, proof):
        if offset > 0 and self.interrupts:
            self.interrupts.pop()(self)
        return super().page(verb, offset, operands, proof)


def switch_to(port):
    """An interruption after which the station asks another server, as if its own had been restarted."""
    return lambda station: station.socket.connect((HOST, port))
