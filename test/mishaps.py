#!/usr/bin/env python3
"""Runs the built server and the example station on real sockets, while things go wrong."""
import contextlib
import json
import os
import pathlib
import random
import select
import socket
import subprocess
import sys

EXAMPLES = pathlib.Path(__file__).resolve().parent.parent / "examples"
sys.dont_write_bytecode = True
sys.path.insert(0, str(EXAMPLES))
from station import NoReport, Station

PROGRAM = os.environ["PROGRAM"]
HOST = "127.0.0.1"
ALDER = EXAMPLES / "alder.json"
BALLOT = "SENATE CHEN ADAMS BAKER\n"  # of portion 103-F


def serve_command(election, port=0):
    return [PROGRAM, "serve", "--listen", f"{HOST}:{port}", "--election", election]


@contextlib.contextmanager
def serving(election):
    server = subprocess.Popen(serve_command(election), stdout=subprocess.PIPE, text=True)
    try:
        assert select.select([server.stdout], [], [], 20)[0], "it should start at once"
        yield int(server.stdout.readline().rpartition(":")[2])
        assert server.poll() is None
    finally:
        server.kill()
        server.wait()


def check_bad_senders(port):
    """Each of them sends one datagram, and closes its port without waiting for a reply."""
    station = Station(HOST, port, timeout=5)
    noise = random.Random(1).randbytes(65_000)
    for datagram in [b"", b"\0", b"CHECK ", noise, b"CHECK " + noise,
                     b"CHECK 1 0 103-F en\n" + noise, b"VERSIONS 1 0".ljust(1200)]:
        with socket.socket(socket.AF_INET, socket.SOCK_DGRAM) as sender:
            sender.sendto(datagram, (HOST, port))
        assert station.ask("BALLOT", ["103-F", "en"]) == BALLOT, datagram[:40]


def check_port_in_use(port):
    """Two servers on one port could hold different elections, and either might answer."""
    second = subprocess.run(serve_command(ALDER, port), capture_output=True, text=True, timeout=20)
    assert (second.returncode, second.stdout) == (1, ""), second


def check_station_exit_codes(port):
    for portion, proof, code in [("103-F", BALLOT, 0), ("103-F", "SENATE", 1), ("999", BALLOT, 2)]:
        command = [sys.executable, EXAMPLES / "station.py", f"{HOST}:{port}", "check", portion, "en"]
        outcome = subprocess.run(command, input=proof, capture_output=True, text=True, timeout=60)
        assert outcome.returncode == code, outcome


def check_no_verdict(port):
    """Whatever keeps the station from giving a report, it exits with 2 and not with a verdict."""
    right = [f"{HOST}:{port}", "check", "103-F", "en"]
    slips = [(0, f"127.0..1:{port}"), (0, f"{HOST}:{port + 65536}"), (0, f"{HOST}:")]
    slips += [(at, right[at] + junk) for at in range(4) for junk in [" x", "\u00b2", "\udcff"]]
    runs = [(right[:at] + [word] + right[at + 1:], "") for at, word in slips]
    runs += [(right, redirection) for redirection in ["<&-", ">/dev/full"]]
    wrong = []
    for args, redirection in runs:
        command = ["sh", "-c", f'"$@" {redirection}', "sh", sys.executable, "-u",
                   EXAMPLES / "station.py", *args]
        outcome = subprocess.run(command, input=BALLOT.encode(), capture_output=True, timeout=60)
        if (outcome.returncode, outcome.stdout) != (2, b""):
            wrong.append((args, redirection, outcome.returncode))
    assert not wrong, wrong


class Redirected(Station):
    """Asks another server for every page after the first, as if the first had been restarted."""

    def __init__(self, first_port, later_port):
        super().__init__(HOST, first_port, timeout=5)
        self.later_port = later_port

    def page(self, verb, offset, operands, proof):
        if offset > 0:
            self.socket.connect((HOST, self.later_port))
        return super().page(verb, offset, operands, proof)


def check_change_between_pages(port):
    question = ("CHECK", ["101-B", "en"], b"x\n" * 200)
    with serving(ALDER) as same_port:
        assert Redirected(port, same_port).ask(*question).count("extra contest x") == 200

    election = json.loads(ALDER.read_text())
    election["portions"][1]["districts"].append("CITY")
    pathlib.Path("moved.json").write_text(json.dumps(election))
    with serving("moved.json") as moved_port:
        try:
            Redirected(port, moved_port).ask(*question)
        except NoReport as error:
            assert str(error) == "the election changed partway through the report", error
        else:
            raise AssertionError("the station joined pages of two elections")


def main():
    with serving(ALDER) as port:
        check_bad_senders(port)
        check_port_in_use(port)
        check_station_exit_codes(port)
        check_no_verdict(port)
        check_change_between_pages(port)


main()
