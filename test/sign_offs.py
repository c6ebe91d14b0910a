#!/usr/bin/env python3
"""Runs the built server with a record, and the example station, on real sockets and a real disk."""
import concurrent.futures
import contextlib
import os
import pathlib
import shutil
import sys
import threading
import time

sys.dont_write_bytecode = True
from harness import (ALDER, BALLOT, HOST, Interrupted, NoReport, Station, alder, invent, run_station,
                     serving, station_at, switch_to, try_to_serve, write_election)

OLD_RECORD = pathlib.Path(__file__).resolve().parent / "old_record"  # from before there was an UNSIGN


def sign(station, ballot, signer):
    proof = station.ask("BALLOT", ballot).encode()
    assert station.ask("SIGN", [*ballot, signer], proof).startswith("matches\n")


def first_ballots(port):
    return [line.split()[:2] for line in station_at(port).ask("VERSIONS").splitlines()]


def check_exit_codes():
    with serving(ALDER) as port:
        for words in ["sign 103-F en ann", "unsign 103-F en", "status 103-F en", "todo"]:
            assert run_station(port, words, BALLOT) == (2, "")

    with serving(ALDER, "records/alder") as port:
        assert run_station(port, "sign 103-F en ann", "SENATE")[0] == 1
        for words in ["sign 103-F en", "sign 103-F es ann", "status 103-F", "status 999 en", "todo x"]:
            assert run_station(port, words, BALLOT) == (2, ""), words
        assert run_station(port, "status 103-F en") == (1, "unsigned\n")
        assert run_station(port, "sign 103-F en ann", BALLOT) == (0, "matches\n")
        assert run_station(port, "status 103-F en") == (0, "signed by ann\n")
        assert run_station(port, "todo")[0] == 1
        for ballot in first_ballots(port):
            sign(station_at(port), ballot, "bob")
        assert run_station(port, "todo") == (0, "signed 8 of 8 versions\n")

    election = alder()
    del election["portions"][4]
    with serving(write_election("fewer.json", election), "records/alder") as port:
        assert run_station(port, "todo") == (0, "signed 7 of 7 versions\ndropped 103-F en\n")

    election["contests"][1]["candidates"].pop()
    with serving(write_election("withdrawn.json", election), "records/alder") as port:
        assert run_station(port, "status 102-A en") == (
            1, "changed since bob signed\nextra candidate MAYOR EVANS found 1\n")


def check_taking_back():
    proof = "SENATE ADAMS BAKER CHEN\nMAYOR DIAZ EVANS\nLIBRARY-BOND YES NO\n"
    with serving(ALDER, "undone") as port:
        for words in ["sign 101-A en ann", "sign 101-A es ann", "unsign 104-A en"]:
            assert run_station(port, words, proof)[0] == 0
        left = run_station(port, "todo")
        assert left[1].startswith("signed 1 of 8 versions\n101-A en 2 unsigned\n101-B en 1 unsigned\n")

    with serving(ALDER, "undone") as port:
        assert run_station(port, "todo") == left
        for signer in ["ann", "bob"]:
            assert run_station(port, f"sign 101-A en {signer}", proof)[0] == 0
            for words in ["unsign 999-Z en", "unsign 102-A es", "unsign 101-A", "unsign 101-A en ann"]:
                assert run_station(port, words) == (2, ""), words
            assert run_station(port, "status 104-A en") == (0, f"signed by {signer}\n")
            assert run_station(port, "unsign 101-A en") == (0, "unsigned\n")
            assert run_station(port, "todo") == left
        assert run_station(port, "unsign 102-A en") == (0, "unsigned\n")


def check_old_record():
    shutil.copytree(OLD_RECORD, "old")
    one_left = (1, "signed 7 of 8 versions\n103-F en 1 unsigned\n")
    with serving(ALDER, "old") as port:
        assert run_station(port, "todo") == (0, "signed 8 of 8 versions\n")
        assert run_station(port, "status 104-A en") == (0, "signed by ann\n")
        assert run_station(port, "unsign 103-F en") == (0, "unsigned\n")
        assert run_station(port, "todo") == one_left

    with serving(ALDER, "old") as port:
        assert run_station(port, "todo") == one_left


def check_refused(election, record, message):
    def contents():
        return {path: (path.stat().st_mtime_ns, path.is_file() and path.read_bytes())
                for path in [pathlib.Path(record), *pathlib.Path(record).glob("*")]}

    before = contents()
    outcome = try_to_serve(election, record)
    assert (outcome.returncode, outcome.stdout, outcome.stderr) == (2, "", f"ballots: {message}\n"), outcome
    assert contents() == before


def check_unusable_records():
    with serving(ALDER, "kept") as port:
        sign(station_at(port), ["103-F", "en"], "ann")
        check_refused(ALDER, "kept", "the record is in use by another server")

    primary = write_election("primary.json", alder() | {"name": "Primary"})
    check_refused(primary, "kept", "the record is for another election")
    check_refused(ALDER, primary, 'the record can\'t be read: "primary.json": it isn\'t a folder')

    file = pathlib.Path("kept/sign-off-1")
    file.write_text(file.read_text().replace("ann", "bob"))
    check_refused(ALDER, "kept", "the record can't be read: kept/sign-off-1 is damaged")


def check_swapped_folder():
    """A real disk tells the folder that a link led to from a copy of it."""
    os.mkdir("linked")
    os.symlink("linked", "link")
    with serving(ALDER, "link") as port:
        assert run_station(port, "sign 103-F en ann", BALLOT) == (0, "matches\n")
        os.rename("linked", "moved")
        shutil.copytree("moved", "linked")
        with contextlib.suppress(NoReport):
            Station(HOST, port, timeout=0.1).ask("UNSIGN", ["103-F", "en"])
            raise AssertionError("the take-back was answered")
        assert run_station(port, "status 103-F en") == (0, "signed by ann\n")
        assert sorted(os.listdir("linked")) == sorted(os.listdir("moved")) == ["election", "sign-off-1"]

        shutil.rmtree("linked")
        os.rename("moved", "linked")
        assert run_station(port, "unsign 103-F en") == (0, "unsigned\n")

    with serving(ALDER, "link") as port:
        assert run_station(port, "status 103-F en") == (1, "unsigned\n")


def check_long_status():
    """A STATUS of many pages arrives whole, though its ballot is signed or the server restarts."""
    with serving(ALDER, "crowded") as port:
        sign(station_at(port), ["103-F", "en"], "ann")

    election = alder()
    election["contests"][0]["candidates"] += [f"HOPEFUL-{number}" for number in range(200)]
    with serving(write_election("crowded.json", election), "crowded") as port:
        whole = station_at(port).ask("STATUS", ["103-F", "en"])
        assert whole.count("missing candidate") == 200

        with serving(ALDER, "restarted") as later_port:
            moved = Interrupted(port, switch_to(later_port))
            assert moved.ask("STATUS", ["103-F", "en"]) == "unsigned\n"

        other = station_at(port)
        overtaken = Interrupted(port, lambda _: sign(other, ["103-F", "en"], "bob"))
        assert overtaken.ask("STATUS", ["103-F", "en"]) == whole
        assert overtaken.ask("STATUS", ["103-F", "en"]) == "signed by bob\n"


def check_long_sign():
    """Fetching the rest of a SIGN's report doesn't sign again, after a take-back."""
    election = alder()
    election["portions"] += [election["portions"][4] | {"code": f"F-{number}"} for number in range(200)]
    with serving(write_election("alike.json", election), "alike") as port:
        other = station_at(port)
        overtaken = Interrupted(port, lambda _: other.ask("UNSIGN", ["F-0", "en"]))
        assert overtaken.ask("SIGN", ["103-F", "en", "ann"], BALLOT.encode()).count("shared") == 200
        assert other.ask("STATUS", ["103-F", "en"]) == "unsigned\n"
        assert len(list(pathlib.Path("alike").glob("sign-off-*"))) == 2


def check_todo_while_signing():
    """The largest invented election, with a station that signs its versions in order, without a pause."""
    write_election("invented.json", invent("--seed", "7", "--precincts", "20000"))
    signed, has_begun, should_stop = [], threading.Event(), threading.Event()

    def keep_signing(port, ballots):
        station = station_at(port)
        for ballot in ballots:
            if should_stop.is_set():
                break
            sign(station, ballot, "ann")
            signed.append(ballot)
            if len(signed) == 20:
                has_begun.set()

    def signed_count(report, ballots):
        first, *lines = report.splitlines()
        count = len(ballots) - len(lines)
        assert first == f"signed {count} of 12250 versions"
        assert [line.split()[:2] for line in lines] == ballots[count:]
        return count

    with serving("invented.json", "invented") as port, concurrent.futures.ThreadPoolExecutor() as pool:
        ballots = first_ballots(port)
        assert len(ballots) == 12250
        signing = pool.submit(keep_signing, port, ballots)
        try:
            assert has_begun.wait(30)
            signed_before, began = len(signed), time.monotonic()
            code, report = run_station(port, "todo")
            assert code == 1 and time.monotonic() - began < 10
            assert signed_before <= signed_count(report, ballots) <= len(signed) + 1
        finally:
            should_stop.set()
        signing.result()

    with serving("invented.json", "invented") as port:
        assert signed_count(run_station(port, "todo")[1], ballots) == len(signed)

        # A take-back doesn't disturb a fetch that has begun, and shows in the next.
        other = station_at(port)
        overtaken = Interrupted(port, lambda _: other.ask("UNSIGN", signed[-1]))
        assert signed_count(overtaken.ask("TODO"), ballots) == len(signed)
        assert signed_count(overtaken.ask("TODO"), ballots) == len(signed) - 1


def main():
    check_exit_codes()
    check_taking_back()
    check_old_record()
    check_unusable_records()
    check_swapped_folder()
    check_long_status()
    check_long_sign()
    check_todo_while_signing()


main()
