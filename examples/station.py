#!/usr/bin/env python3
"""A small checking station. It exits with 1 if a proof differs or something isn't signed, and with
2 if there's no report.

usage: station.py HOST:PORT versions
       station.py HOST:PORT ballot PORTION LANGUAGE
       station.py HOST:PORT check PORTION LANGUAGE < PROOF
       station.py HOST:PORT sign PORTION LANGUAGE NAME < PROOF
       station.py HOST:PORT unsign PORTION LANGUAGE
       station.py HOST:PORT status PORTION LANGUAGE
       station.py HOST:PORT todo
"""
import re
import secrets
import socket
import sys
import time

PAGE_SIZE = 1200  # A reply is as long as its request at most. This fits in one packet.
ATTEMPTS = 8

# Each command, and how its report begins when all is well.
GOOD_NEWS = {
    "versions": r"",
    "ballot": r"",
    "check": r"matches\n",
    "sign": r"matches\n",
    "unsign": r"unsigned\n",
    "status": r"signed by ",
    "todo": r"signed (\d+) of \1 versions\n",
}


class NoReport(Exception):
    pass


class Station:
    def __init__(self, host, port, timeout=0.5):
        if not 0 < port <= 65535:  # getaddrinfo would wrap it around to another port.
            raise ValueError(f"{port} isn't a port")
        family, kind, _, _, address = socket.getaddrinfo(host, port, type=socket.SOCK_DGRAM)[0]
        self.socket = socket.socket(family, kind)
        self.socket.connect(address)
        self.timeout = timeout
        self.request_id = None

    def page(self, verb, offset, operands, proof):
        """Returns the edition, the size of the whole report, and its bytes from the offset on."""
        if offset == 0:  # Later pages keep the ID, or each would count as another SIGN.
            self.request_id = secrets.token_hex(8).encode()
        request_id = self.request_id
        first_line = f"{verb} {request_id.decode()} {offset} {' '.join(operands)}\n"
        request = (first_line.encode() + proof).ljust(PAGE_SIZE)
        for _ in range(ATTEMPTS):
            self.socket.send(request)
            deadline = time.monotonic() + self.timeout
            while (left := deadline - time.monotonic()) > 0:
                self.socket.settimeout(left)
                try:
                    header, _, body = self.socket.recv(65535).partition(b"\n")
                except socket.timeout:
                    break
                words = header.split()
                if words[:2] == [b"REPORT", request_id] and int(words[3]) == offset:
                    return words[2], int(words[4]), body
                if words[:2] == [b"ERROR", request_id]:
                    raise NoReport(words[2].decode())
                # Anything else is a late or repeated reply to an earlier request or page.
        raise NoReport("the server didn't answer")

    def ask(self, verb, operands=(), proof=b""):
        for _ in range(ATTEMPTS):
            try:
                return self.join_pages(verb, operands, proof)
            except NoReport as error:
                if str(error) != "unknown_edition":  # After a restart, a fetch may have to begin again.
                    raise
        raise NoReport("unknown_edition")

    def join_pages(self, verb, operands, proof):
        edition, size, report = self.page(verb, 0, operands, proof)
        if verb in ("STATUS", "TODO"):  # Other stations may sign meanwhile.
            operands = [*operands, edition.decode()]
        while len(report) < size:
            page_edition, _, body = self.page(verb, len(report), operands, proof)
            if page_edition != edition:
                raise NoReport("the election changed partway through the report")
            report += body
        return report.decode()


def main(args):
    host, _, port = args[0].rpartition(":") if args else ("", "", "")
    if len(args) < 2 or args[1] not in GOOD_NEWS or not port.isdigit():
        print(__doc__, file=sys.stderr)
        return 2
    try:
        proof = sys.stdin.buffer.read() if args[1] in ("check", "sign") else b""
        report = Station(host.strip("[]"), int(port)).ask(args[1].upper(), args[2:], proof)
        with sys.stdout:  # Closing it here catches a write that fails.
            print(report, end="")
    except Exception as error:  # Python would exit with 1, which means that the proof differs.
        print(f"station: {error}", file=sys.stderr)
        return 2
    return 0 if re.match(GOOD_NEWS[args[1]], report) else 1


if __name__ == "__main__":
    sys.exit(main(sys.argv[1:]))
