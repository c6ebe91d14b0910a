# What Belongs on This Ballot

A printer has to check hundreds of different ballots before an election, and any of them may have a contest
missing or its names out of order. This UDP server works out what belongs on each one. It tells a checking
station how a printed sheet differs, records who has signed it off, and says what's left to check.

- A **portion** is the part of a precinct whose voters all get the same contests.
- A **ballot** is what's printed for one portion in one language: its contests, and the order of their candidates.
- A **version** is a group of ballots whose language, contests and candidate orders all match, so one check
  does for them all.
- A **proof** is a printer's trial sheet, and to proof a version is to check one. On this page the word never
  means the compiler's kind of proof. What the compiler has shown is called *proved*.
- A **station** is a program that sends the server what it found on a proof. There's a small one in examples/.

After the example below come the [warnings](#warnings), [the election's file](#the-elections-file),
[the protocol](#the-protocol), [sign-offs](#sign-offs) and [what's proved](#whats-proved-and-whats-tested).

## Check a proof, sign it and see what's left
Build the program, and serve the sample election. Sign-offs are kept in the *record*, which is the folder that
`--record` names. The server runs until it gets SIGTERM.

    stet build
    tmp/main serve --listen 127.0.0.1:8683 --election examples/alder.json --record tmp/record

In another terminal, ask what belongs on portion 101-A's English ballot. Each line is a contest and its candidates.

    $ examples/station.py 127.0.0.1:8683 ballot 101-A en
    SENATE ADAMS BAKER CHEN
    MAYOR DIAZ EVANS
    LIBRARY-BOND YES NO

Check a proof that has three mistakes. The last line says that portion 104-A gets the same version.

    $ printf 'SENATE BAKER CHEN ADAMS\nMAYOR DIAZ EVANS\nROAD-LEVY YES NO\n' |
        examples/station.py 127.0.0.1:8683 check 101-A en
    differs
    missing contest LIBRARY-BOND expected 3
    extra contest ROAD-LEVY found 3
    misplaced candidate SENATE ADAMS expected 1 found 3
    shared precinct 104 portion 104-A

Once the proof is mended, Ann signs it. That signs 104-A's ballot too.

    $ printf 'SENATE ADAMS BAKER CHEN\nMAYOR DIAZ EVANS\nLIBRARY-BOND YES NO\n' |
        examples/station.py 127.0.0.1:8683 sign 101-A en ann
    matches
    shared precinct 104 portion 104-A

    $ examples/station.py 127.0.0.1:8683 status 104-A en
    signed by ann

See what's left. Each line names a version by a portion and a language, and counts its ballots that aren't signed.

    $ examples/station.py 127.0.0.1:8683 todo
    signed 1 of 8 versions
    101-A es 1 unsigned
    101-B en 1 unsigned
    101-B es 1 unsigned
    102-A en 1 unsigned
    103-A en 1 unsigned
    103-A es 1 unsigned
    103-F en 1 unsigned

If she signed the wrong sheet, she can take the sign-off back.

    $ examples/station.py 127.0.0.1:8683 unsign 101-A en
    unsigned

The station exits with 1 if a proof differs, or if `status` or `todo` finds something that isn't signed.
It exits with 2 if there's no report.

After a late change to the election's file, restart the server with the same record, and `todo` lists the
versions that need proofing again. To try a larger election, with 234 versions, stop the server and invent one:

    tmp/main invent --seed 1 --precincts 300 > tmp/invented.json
    tmp/main serve --listen 127.0.0.1:8683 --election tmp/invented.json

## Warnings
- **Anyone who can reach the port can sign under any name, or take a sign-off back.** Nothing is
  authenticated, so keep the server and its stations on a network that you trust.
- **A SIGN or an UNSIGN that got no reply may have been saved,** and may only show after a restart. So if you
  sent a SIGN for the wrong sheet, send an UNSIGN even if STATUS says `unsigned`.
- **Give each SIGN and UNSIGN an ID of its own.** A [repeat](#repeats) changes nothing, so its `matches`
  needn't mean that the ballot is signed now.
- **Keep or copy the record's files all together.** If the last ones are lost, the record just looks older.
  Their take-backs are lost too, so a ballot may be signed again.
- **Damage to the record may go unnoticed until the next start,** such as an earlier file that's deleted, or
  any file whose contents change.
- **If a proof has a contest twice and both copies are wrong, the choice goes by position alone.** The copy
  that's kept may need more mending than the one that's called extra.

## The election's file
[examples/alder.json](examples/alder.json) is a whole one. It has a `name`, and declares its
`languages`, `electorates`, `districts` and `precincts`. Each of those is a list of *codes*, which have
1 to 32 ASCII letters, digits, dots, dashes or underscores. An electorate is a kind of voter, such as a resident.

- Each of the `portions` has a `code`, a `precinct`, an `electorate`, its `languages`, every one of the
  `districts` that it lies in, and a count of `voters`.
- The `contests` are in printed order. Each has a `code` and `candidates`. A portion votes in one if
  its electorate is in `open_to`, and it lies in any of the contest's `districts` and in none of the
  optional `except`.
- `rotation` is the jurisdiction's scheme for ordering names, and a contest may have its own. One *turn* moves
  the top name to the bottom. Only precincts and districts that vote in the contest are counted.

| `rotation` | Turns |
|-|-|
| `"fixed"` | None |
| `"by_precinct"` | None in the first of `precincts`, one in the second, and so on |
| `{"by_district": ["EAST", "WEST"]}` | The same, for these districts. Each portion that votes has to lie in exactly one |
| `"by_voters"` | Precincts are taken from the one with most voters in the contest down. Each is led by the candidate who so far leads for the fewest voters |

If the file has a mistake, the server names the first and exits with 2. It looks for them in this order:
1. The JSON can't be read, or a field is unknown or missing.
2. A code is repeated or undeclared, a portion has no language, a contest is on nobody's ballot, or a portion
   isn't in exactly one of the districts that its contest rotates by.
3. A ballot is over 65,000 bytes, and so can't be sent.
4. A precinct has no portion.
5. A portion has no contests.
6. The election has no precincts.
7. A language is on nobody's ballot.

So leave out any precinct, portion or language that takes no part. Electorates and districts may go unused.

## The protocol
A request is one datagram, and what it asks for is called its *report*. Its first line is one of these,
where ID is a code that the station chooses and OFFSET is 0 at first:

| Request | The report |
|-|-|
| `BALLOT ID OFFSET PORTION LANGUAGE` | A line for each contest: its code, and then its candidates from top to bottom |
| `CHECK ID OFFSET PORTION LANGUAGE`, and then the proof, in lines like those | `matches` or `differs`, and then [the lines of a check](#the-lines-of-a-check) |
| `VERSIONS ID OFFSET` | `PORTION LANGUAGE COUNT` for each version: the first portion that gets it, and how many do |
| `SIGN ID OFFSET PORTION LANGUAGE NAME`, and then the proof | Just what CHECK would give. If it matches, NAME, which is a code, signs this ballot and each `shared` one |
| `UNSIGN ID OFFSET PORTION LANGUAGE` | `unsigned`. This ballot, and each one that shares its version, no longer has a sign-off |
| `STATUS ID OFFSET PORTION LANGUAGE` | `unsigned`, `signed by NAME` or `changed since NAME signed`. The last is followed by the findings that the signed proof would get today |
| `TODO ID OFFSET` | `signed N of M versions`, and then [what's left](#sign-offs) |

### Replies and pages
A reply is never longer than its request, so pad each request with spaces, to at least 256 bytes.
1,200 is a good size. If no reply comes, send the request again. Datagrams that aren't requests are ignored.
A reply begins with one of these lines:

| First line | Means |
|-|-|
| `REPORT ID EDITION OFFSET TOTAL` | A *page* follows, with as much of the report's TOTAL bytes as fits, from OFFSET on. For the rest, send the same request with OFFSET set to how many bytes you have |
| `ERROR ID REASON` | REASON is `bad_request`, `bad_proof`, `bad_offset`, `unknown_portion`, `language_not_printed`, `no_record` or `unknown_edition`. ID is `-` if it couldn't be read |
| `PAD 256` | The request was too short |

EDITION changes when the election does, so only join pages that agree on it. The EDITION of a STATUS or a TODO
also changes with each sign-off or take-back. For their later pages, add the first page's EDITION as a last
word, as in `TODO ID OFFSET EDITION`, and you get the report as it stood at that page. After a restart you may
get `unknown_edition`, and have to begin again.

### The lines of a check
The first four kinds are called *findings*.

| Line | Means |
|-|-|
| `missing contest C expected N` | It's nowhere on the proof. Positions count from 1 |
| `extra contest C found N` | It doesn't belong, or another copy is kept |
| `misplaced contest C expected N found M` | It's out of order. As few entries as possible are named |
| The same with `candidate C NAME` in place of `contest C` | The same, among the candidates of contest C |
| `shared precinct P portion Q` | That portion gets the expected version too |
| `fits precinct P portion Q` | The proof is wrong here, but it's exactly that portion's ballot |

If a proof has a contest twice, a copy that has exactly the ballot's candidates, in order, is *right*. It's kept
over any that isn't.

### Repeats
Keep a request's ID for its retries and later pages. A SIGN or an UNSIGN that differs only in its offset or
spacing from one that was carried out is a *repeat*, even after a restart or a change to the election. A repeat
changes no ballot and adds nothing to the record, and a repeated SIGN gets the report that a CHECK would get
today. A SIGN that differed or was refused wasn't carried out, so it can still sign if it's sent again.

## Sign-offs
SIGN, UNSIGN, STATUS and TODO need `--record DIR`, and get `no_record` without it.

Only a ballot's latest sign-off counts. The ballot is *signed* if that had exactly today's contests and
candidate orders, *changed* if it had others, and *unsigned* if there's none. So a portion that moves onto a
version that was signed earlier isn't signed. A ballot that's already signed keeps its signer, and a version is
signed when all of its ballots are.

UNSIGN takes back the sign-offs of every ballot that has the named one's version today, whether they're signed
or changed. It's as if they had never had one, so no earlier sign-off comes back and they're never listed as
`dropped`. It's refused as a STATUS is, and then changes nothing.

| A line of TODO | Means |
|-|-|
| `PORTION LANGUAGE COUNT STATE` | A version has COUNT ballots that aren't signed, and PORTION is the first. STATE is `changed` if any of them is, and else `unsigned`. These are in the order of VERSIONS |
| `dropped PORTION LANGUAGE` | The ballot has a sign-off, and is no longer printed. The sign-off is kept, in case it returns. These come last, sorted by bytes |

### The record's folder
The server creates DIR if need be. It holds a file called `election`, and a numbered file for each UNSIGN or
matching SIGN that isn't a repeat. The server exits with 2, and leaves the record alone, if that belongs to an
election with another `name`, is in use by another server, or can't be read. Each file has a checksum, and one
that's damaged, or missing from before the last, stops the start.

A SIGN is only told `matches`, and an UNSIGN `unsigned`, once it's on disk, even if it had nothing to change.
If it can't be saved, the server logs why and sends nothing. Nothing can be saved while DIR doesn't lead to the
folder that the server opened, or while that lacks `election` or its last numbered file. Other requests are
still answered, and saving works again once the folder is put back.

## What's proved, and what's tested
The compiler has proved these, for any election that the server accepts:
- **Ballots.** A ballot has each contest that its portion votes in exactly once, in order, and no other.
  Rotation only moves names by whole turns, and `fixed`, `by_precinct` and `by_district` give those in the table.
- **The start.** Once its JSON is read, an election is refused just for the mistakes listed above.
- **Checks.** A proof `matches` just if it's exactly the ballot, and a blank one never does. Findings have true
  positions, and call an entry missing or extra just when it is. The entries that they don't name are in order.
  A right copy of a contest is kept over a wrong one.
- **Versions.** `shared` and `fits` list just the portions that they should, and VERSIONS lists each version once.
- **Sign-offs.** A SIGN only signs if it matches, and then just its version's ballots that aren't signed. An
  UNSIGN clears just its version. Neither counts or is answered until its save has succeeded, and one that's
  recognized as a repeat records nothing.
- **What's left.** A ballot is called signed just if its latest sign-off had exactly today's ballot, and wasn't
  taken back. TODO lists every version with a ballot that isn't signed.
- **Replies.** A padded request that can be read gets the page that it asked for, unless it's refused or needs a
  save. No datagram causes a panic or an endless loop in working that out, given enough memory and time. A
  datagram gets one reply at most, which goes to its sender and is no longer than it.

`invent` and the example station are only tested. It's also only tested that:
- the JSON and well-formed requests can be read, and a bad one gets the right error;
- `by_voters` gives the right turns, and what's called misplaced is out of order and as few entries as can be;
- findings and versions come in the right order, and no finding is repeated;
- TODO lists no version that's signed, and the other details of it and of STATUS are right;
- a repeat is recognized, and lost, repeated or simultaneous requests change no answer;
- a save is made in DIR, is followed by its reply and survives a crash, and an unusable record stops the start;
- EDITION, which is a 64-bit hash, changes with the election and keeps giving the same report.

Some things are checked as the server runs, and a failure would stop it. The start checks some indexes and
arithmetic, and that each rotation covers its portions. Each sign-off or take-back is checked to be for just its
version, and what's proved of TODO relies on that.

To check all of this, run `stet prove --thorough` and `stet test --thorough --scripts`. The tests use a plain
model (src/model.tests), simulated crashes and disk faults (src/scenes/), and the built program (test/).
NOTES.md has the rules that must always hold, and the finer points that this page leaves out.

## Time and space
An invented election of 5,000 precincts starts in 0.1 s and takes 20 MB. One of 20,000, with nearly 70 contests
on each ballot and few alike, starts in 4 s and takes 840 MB. A check takes about 0.1 ms, and a sign-off about
1 ms on a fast disk. The record never shrinks. Each of its files takes about 4 KB of disk, and every sign-off
stays in memory with its proof.
