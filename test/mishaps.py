#!/usr/bin/env python3
"""Runs the built server and the example station on real sockets, while things go wrong."""
import random
import socket
import subprocess
import sys

sys.dont_write_bytecode = True
from harness import (ALDER, BALLOT, HOST, STATION, Interrupted, NoReport, alder, run_station, serving,
                     station_at, switch_to, try_to_serve, write_election)


def check_bad_senders(port):
    """Each of them sends one datagram, and closes its port without waiting for a reply."""
    station = station_at(port)
    noise = random.Random(1).randbytes(65_000)
    for datagram in [b"", b"\0", b"CHECK ", noise, b"CHECK " + noise,
                     b"CHECK 1 0 103-F en\n" + noise, b"VERSIONS 1 0".ljust(1200)]:
        with socket.socket(socket.AF_INET, socket.SOCK_DGRAM) as sender:
            sender.sendto(datagram, (HOST, port))
        assert station.ask("BALLOT", ["103-F", "en"]) == BALLOT, datagram[:40]


def check_port_in_use(port):
    """Two servers on one port could hold different elections, and either might answer."""
    second = try_to_serve(ALDER, port=port)
    assert (second.returncode, second.stdout) == (1, ""), second


def check_station_exit_codes(port):
    for portion, proof, code in [("103-F", BALLOT, 0), ("103-F", "SENATE", 1), ("999", BALLOT, 2)]:
        assert run_station(port, f"check {portion} en", proof)[0] == code, (portion, proof)


def check_no_verdict(port):
    """Whatever keeps the station from giving a report, it exits with 2 and not with a verdict."""
    right = [f"{HOST}:{port}", "check", "103-F", "en"]
    slips = [(0, f"127.0..1:{port}"), (0, f"{HOST}:{port + 65536}"), (0, f"{HOST}:")]
    slips += [(at, right[at] + junk) for at in range(4) for junk in [" x", "\u00b2", "\udcff"]]
    runs = [(right[:at] + [word] + right[at + 1:], "") for at, word in slips]
    runs += [(right, redirection) for redirection in ["<&-", ">/dev/full"]]
    wrong = []
    for args, redirection in runs:
        command = ["sh", "-c", f'"$@" {redirection}', "sh", sys.executable, "-u", STATION, *args]
        outcome = subprocess.run(command, input=BALLOT.encode(), capture_output=True, timeout=60)
        if (outcome.returncode, outcome.stdout) != (2, b""):
            wrong.append((args, redirection, outcome.returncode))
    assert not wrong, wrong


def check_change_between_pages(port):
    question = ("CHECK", ["101-B", "en"], b"x\n" * 200)
    with serving(ALDER) as same_port:
        assert Interrupted(port, switch_to(same_port)).ask(*question).count("extra contest x") == 200

    election = alder()
    election["portions"][1]["districts"].append("CITY")
    with serving(write_election("moved.json", election)) as moved_port:
        try:
            Interrupted(port, switch_to(moved_port)).ask(*question)
        except NoReport as error:
            assert str(error) == "the election changed partway through the report", error
        else:
            raise AssertionError("the station joined pages of two elections")


def main():
    with serving(ALDER) as port:
        check_bad_senders(port)
        check_port_in_use(port)
        check_station_exit_codes(port)
        check_no_verdict(port)
        check_change_between_pages(port)


main()
