#!/usr/bin/env python3
"""Runs the built server on real sockets, with an election as large as the largest county's."""
import collections
import concurrent.futures
import itertools
import os
import socket
import sys
import threading

sys.dont_write_bytecode = True
from harness import HOST, Station, invent, server_process, station_at, write_election

PRECINCTS = os.environ.get("PRECINCTS", "5000")
LARGEST_DATAGRAM = 65507


def check_versions(port, listings):
    """Each version passes as its own proof, and fails without its first candidate."""
    station = station_at(port)
    ballots = []
    for portion, language, count in listings:
        proof = station.ask("BALLOT", [portion, language])
        verdict, *shared = station.ask("CHECK", [portion, language], proof.encode()).splitlines()
        assert verdict == "matches" and len(shared) == int(count) - 1, (portion, language)

        contest, first = proof.split()[:2]
        spoiled = proof.replace(f" {first}", "", 1)
        report = station.ask("CHECK", [portion, language], spoiled.encode()).splitlines()
        assert report == ["differs", f"missing candidate {contest} {first} expected 1"] + shared
        ballots.append((language, proof))
    return ballots


def check_largest_proofs(port):
    """Fills a datagram with one-letter codes, as extra contests and then as extra candidates."""
    station = station_at(port)
    count = (LARGEST_DATAGRAM - 100) // 2
    for proof, line in [(b"x\n" * count, "extra contest x "),
                        (b"SENATE" + b" x" * count, "extra candidate SENATE x ")]:
        assert station.ask("CHECK", ["0001-1", "en"], proof).count(line) == count

    station.socket.send((b"CHECK 1 0 0001-1 en\n" + b"x\n" * count).ljust(LARGEST_DATAGRAM))
    assert len(station.socket.recv(65535)) == LARGEST_DATAGRAM


def check_most_copies(port):
    """Fills a datagram with wrong copies of the first contest, and ends it with the right ballot."""
    station = station_at(port)
    ballot = station.ask("BALLOT", ["0001-1", "en"]).encode()
    count = (LARGEST_DATAGRAM - 100 - len(ballot)) // len(b"SENATE\n")
    report = station.ask("CHECK", ["0001-1", "en"], b"SENATE\n" * count + ballot).splitlines()
    findings = [line for line in report if not line.startswith("shared ")]
    assert findings == ["differs"] + [f"extra contest SENATE found {at + 1}" for at in range(count)]


class BadNetwork:
    """Wraps a socket. It loses one request in twenty, and repeats every third."""

    def __init__(self, inner):
        self.inner, self.sends = inner, itertools.count()
        self.recv, self.settimeout = inner.recv, inner.settimeout

    def send(self, datagram):
        number = next(self.sends)
        for _ in range(0 if number % 20 == 0 else 2 if number % 3 == 0 else 1):
            self.inner.send(datagram)


def check_stop_under_flood(server, port):
    flooding = threading.Event()

    def flood():
        with socket.socket(socket.AF_INET, socket.SOCK_DGRAM) as sender:
            for number in range(200_000):
                if server.poll() is not None:
                    break
                sender.sendto(b"CHECK 1 0 0001-1 en\n" + b"x\n" * 32000, (HOST, port))
                if number == 2000:
                    flooding.set()
        flooding.set()

    thread = threading.Thread(target=flood)
    thread.start()
    flooding.wait()
    assert server.poll() is None
    server.terminate()
    assert server.wait(timeout=20) == 0
    thread.join()


def large_election():
    """Adds county-wide contests that rotate by precinct, which are the most work to plan."""
    election = invent("--precincts", PRECINCTS)
    election["contests"] += [
        {"code": f"JUDGE-{seat}", "districts": ["COUNTY"], "open_to": ["resident"],
         "candidates": ["A", "B"], "rotation": "by_precinct"}
        for seat in range(40)
    ]
    return election


def main():
    with server_process(write_election("election.json", large_election())) as (server, port):
        versions = station_at(port).ask("VERSIONS")
        listings = [line.split() for line in versions.splitlines()]
        with concurrent.futures.ThreadPoolExecutor(8) as pool:
            shares = pool.map(lambda first: check_versions(port, listings[first::8]), range(8))
            ballots = collections.Counter(itertools.chain.from_iterable(shares))
        assert len(ballots) == len(listings) > 1000, "no two versions are the same"

        unlucky = Station(HOST, port)
        unlucky.socket = BadNetwork(unlucky.socket)
        assert unlucky.ask("VERSIONS") == versions

        check_largest_proofs(port)
        check_most_copies(port)
        check_stop_under_flood(server, port)


main()
