# What Belongs on This Ballot

A UDP server for proofing ballots. A station sends it a precinct portion, a language and the codes
that it found on a proof. The server derives that portion's ballot, replies with what's missing,
extra or misplaced, and says which other precincts share the same version. It can also record
sign-offs, take them back, and say what's left to proof after a late change.

## Try it

    stet build
    tmp/main serve --listen 127.0.0.1:8683 --election examples/alder.json --record tmp/record

SIGTERM stops it. In another terminal, use the small station in examples/:

    $ examples/station.py 127.0.0.1:8683 ballot 101-A en
    SENATE ADAMS BAKER CHEN
    MAYOR DIAZ EVANS
    LIBRARY-BOND YES NO

    $ printf 'SENATE BAKER CHEN ADAMS\nMAYOR DIAZ EVANS\nROAD-LEVY YES NO\n' |
        examples/station.py 127.0.0.1:8683 check 101-A en
    differs
    missing contest LIBRARY-BOND expected 3
    extra contest ROAD-LEVY found 3
    misplaced candidate SENATE ADAMS expected 1 found 3
    shared precinct 104 portion 104-A

    $ printf 'SENATE ADAMS BAKER CHEN\nMAYOR DIAZ EVANS\nLIBRARY-BOND YES NO\n' |
        examples/station.py 127.0.0.1:8683 sign 101-A en ann
    matches
    shared precinct 104 portion 104-A

    $ examples/station.py 127.0.0.1:8683 status 104-A en
    signed by ann

    $ examples/station.py 127.0.0.1:8683 todo
    signed 1 of 8 versions
    101-A es 1 unsigned
    ...

    $ examples/station.py 127.0.0.1:8683 unsign 104-A en
    unsigned

The station exits with 1 if a proof differs, or if `status` or `todo` finds something that isn't signed.
It exits with 2 if there's no report.

To make up a larger election, with 234 versions to proof, and serve that instead:

    tmp/main invent --seed 1 --precincts 300 > tmp/invented.json
    tmp/main serve --listen 127.0.0.1:8683 --election tmp/invented.json

## The election file
[examples/alder.json](examples/alder.json) is a whole one. It has a `name`, and declares its
`languages`, `electorates`, `districts` and `precincts`. Each of those is a list of *codes*, which have
1 to 32 ASCII letters, digits, dots, dashes or underscores.

- Each of the `portions` is a part of a `precinct` whose voters get one ballot. It has a `code`, an
  `electorate`, its `languages`, every one of the `districts` that it lies in, and a count of `voters`.
- The `contests` are in printed order. Each has a `code` and `candidates`. A portion votes in one if
  its electorate is in `open_to`, and it lies in any of the contest's `districts` and in none of the
  optional `except`.
- `rotation` is the jurisdiction's scheme, and a contest may have its own. One *turn* moves the top
  name to the bottom. Only precincts and districts that vote in the contest are counted.

| `rotation` | Turns |
|-|-|
| `"fixed"` | None |
| `"by_precinct"` | None in the first of `precincts`, one in the second, and so on |
| `{"by_district": ["EAST", "WEST"]}` | The same, for these districts. Each portion that votes has to lie in exactly one |
| `"by_voters"` | Precincts are taken from the one with most voters in the contest down. Each is led by the candidate who so far leads for the fewest voters |

If the file has a mistake, the server says what it is and exits with 2. A precinct with no portion is a
mistake, and so are a portion with no contests, an election with no precincts and a language that's on
nobody's ballot. A precinct, portion or language that takes no part in an election is left out of its file.

## The protocol
A request is one datagram. Its first line is one of these, where ID is a code that the station chooses
and OFFSET is 0 at first:

| Request | The report |
|-|-|
| `BALLOT ID OFFSET PORTION LANGUAGE` | A line for each contest: its code, and then its candidates from top to bottom |
| `CHECK ID OFFSET PORTION LANGUAGE`, and then the proof, in lines like those | `matches` or `differs`, and then the lines below |
| `VERSIONS ID OFFSET` | `PORTION LANGUAGE COUNT` for each version: the first portion that gets it, and how many do |
| `SIGN ID OFFSET PORTION LANGUAGE NAME`, and then the proof | Just what CHECK would give. If it matches, NAME signs this ballot and each `shared` one |
| `UNSIGN ID OFFSET PORTION LANGUAGE` | `unsigned`. This ballot, and each one that shares its version, no longer has a sign-off |
| `STATUS ID OFFSET PORTION LANGUAGE` | `unsigned`, `signed by NAME` or `changed since NAME signed`. The last is followed by the findings that the signed proof would get today |
| `TODO ID OFFSET` | `signed N of M versions`, and then what's left, as under [Sign-offs](#sign-offs) |

| A line of a check | Means |
|-|-|
| `missing contest C expected N` | It's nowhere on the proof. Positions count from 1 |
| `extra contest C found N` | It doesn't belong, or another copy is kept |
| `misplaced contest C expected N found M` | It's out of order. As few entries as possible are named |
| The same with `candidate C NAME` in place of `contest C` | The same, among the candidates of contest C |
| `shared precinct P portion Q` | That portion gets the expected version too |
| `fits precinct P portion Q` | The proof is wrong here, but it's exactly that portion's ballot |

A copy of a contest is *right* if it has exactly the candidates, in the order, that the portion's ballot
has. If any copy is right, every copy that isn't is extra, even if the right one is then misplaced.
Positions count every line of the proof. **If no copy is right, the choice goes by position alone,** so
the one that's kept may need more mending than the one that's extra. Position also decides among
several right copies, and among copies of a candidate.

**A reply is never longer than its request,** so pad each request with spaces, to at least 256 bytes.
1,200 is a good size. A reply begins with one of these lines:

- `REPORT ID EDITION OFFSET TOTAL`, and then as much of the report's TOTAL bytes as fits, from OFFSET
  on. For the rest, send the same request with OFFSET set to how many bytes you have. EDITION changes
  when the election does, so only join pages that agree on it.
- `ERROR ID REASON`, where REASON is `bad_request`, `bad_proof`, `bad_offset`, `unknown_portion`,
  `language_not_printed`, `no_record` or `unknown_edition`. ID is `-` if it couldn't be read.
- `PAD 256`, if the request was too short.

The EDITION of a STATUS or a TODO also changes with each sign-off or take-back. So **for their later
pages, add the first page's EDITION as a last word,** as in `TODO ID OFFSET EDITION`. You then get the
report as it stood at that page, whatever has changed since. That works for as long as the server runs.
After a restart you may get `unknown_edition`, and have to begin again.

If no reply comes, send the request again. Datagrams that aren't requests are ignored.

**Give each SIGN and UNSIGN an ID of its own,** and keep it for retries and later pages. One that differs
only in its offset or spacing from one that was carried out is a *repeat*, even after a restart. A repeat
changes no ballot and adds nothing to the record, whatever has happened to the election's file. A repeated
SIGN gets the report that a CHECK would get today, so `matches` needn't mean that the ballot is signed now.
A SIGN that differed or was refused wasn't carried out, so it can still sign if it's sent again. SIGNs from
before there was an UNSIGN weren't saved with their IDs, so a repeat of one of those counts as new.

## Sign-offs
SIGN, UNSIGN, STATUS and TODO need `--record DIR`, and get `no_record` without it. **NAME is a code, and it's
taken on trust:** anyone who can reach the port can sign under any name. **Anyone who can reach the port can
take a sign-off back,** too.

A *ballot* is one portion in one language, and only its latest sign-off counts. It's *signed* if that had
exactly today's contests and candidate orders, *changed* if it had others, and *unsigned* if there's none.
So a portion that moves onto a version that was signed earlier isn't signed. A ballot that's already
signed keeps its signer, and a version is signed when all of its ballots are.

UNSIGN takes back the sign-offs of every ballot that has the named one's version today, whether they're signed
or changed. It's as if they had never had one: no earlier sign-off comes back, they're never listed as
`dropped`, and anyone may sign them again. It's refused as a STATUS is, and then changes nothing.

| A line of TODO | Means |
|-|-|
| `PORTION LANGUAGE COUNT STATE` | A version has COUNT ballots that aren't signed, and PORTION is the first. STATE is `changed` if any of them is, and else `unsigned`. These are in the order of VERSIONS |
| `dropped PORTION LANGUAGE` | The ballot has a sign-off, and is no longer printed. The sign-off is kept, in case it returns. These come last, sorted by bytes |

A SIGN is only told `matches`, and an UNSIGN `unsigned`, once it's on disk, even if it had nothing to change.
If it can't be saved, the server logs why and sends nothing. The same silence meets one while 1,024 others are
waiting for the disk. **A SIGN that got no reply may show after a restart,** even if STATUS says `unsigned` now.
If it was the wrong sheet, send an UNSIGN anyway.

Nothing can be saved while DIR doesn't lead to the folder that the server opened, even if it leads to a copy,
or while that folder lacks its `election` file or its last numbered file. Requests that need no save are still
answered, and saving works again once the folder is put back as it was. If it's moved or emptied in the middle
of a save, that request gets no reply either, though its file may have been written. **Other damage may go
unnoticed until the next start,** such as an earlier file that's deleted, or any file whose contents change.

The server creates DIR if need be. It exits with 2, and leaves the record alone, if that belongs to an
election with another `name`, is in use by another server, or can't be read. The folder has a file called
`election`, and a numbered file for each of those requests, each with a checksum. Keep or copy them all together.
A file that's damaged, or missing from before the last, stops the start. If the last ones are deleted,
the record just looks older. **A record that has lost its last files has lost their take-backs too,** so a ballot
may be signed again. Records from before there was an UNSIGN still open, but that older program can't open one
that this one has added to.

## How sure it is
**Proved,** for any election that the server accepts:
- *Ballots.* A ballot has each contest that its portion is entitled to exactly once, in printed order,
  and no other. Each contest has just the candidates who were filed, moved only by whole turns.
  `fixed`, `by_precinct` and `by_district` give the turns in the table above.
- *Coverage.* There's a ballot to proof, one in every declared precinct and one in every declared language.
  No blank proof passes.
- *The verdict.* A check says `matches` if the proof is exactly the named portion's ballot, and never
  otherwise. The proof is read word for word, with nothing dropped or tidied.
- *The findings.* Each finding gives its entry's true positions. Just what's absent is called missing,
  just what doesn't belong and every copy but one is called extra, and the entries that no finding names
  are in the right order. That goes for the contests, and for the candidates of each contest that was
  found.
- *Doubled contests.* If a proof has a right copy of a contest, every copy that isn't right is called
  extra, and no finding is about that contest's candidates.
- *Sharing.* `shared` lists just the other portions that get the same language, contests and candidate
  orders. `fits` lists just those whose ballot a wrong proof is.
- *Versions.* Every version that's printed is listed once, with its first portion and its count, and
  nothing else is.
- *Signing.* A SIGN has the report that a CHECK would. It only records anything if that's `matches`, the
  offset exists and it isn't a repeat. It then signs just the ballots of that version that aren't signed,
  with its own name and proof, which leaves them all signed. It's only told `matches` once it's in the record.
- *Taking back.* An UNSIGN that isn't a repeat leaves the ballots of the named version with no sign-off, and
  every other ballot with the one it had. One that's refused records nothing.
- *Saving first.* A sign-off or a take-back only counts, and is only answered, once its save to disk has
  succeeded. What the save writes, and reading it back after a restart, are only tested.
- *Repeats.* Once a request is recognized as a repeat, it adds nothing to the record, and so changes no
  ballot. Recognizing it, also after a restart, is only tested.
- *Status.* A ballot is called signed just if its latest sign-off, for that portion and language, had
  exactly today's contests and candidate orders, and hasn't been taken back.
- *What's left.* TODO has a line for every version with a ballot that isn't signed. That it has no line
  for any other is only tested.
- *Replies.* Those reports are what a station is sent. If a padded request can be read, and names a
  portion, a language and an offset that exist, it gets the page that it asked for. Those about sign-offs
  also need a record, and a named edition has to be known. An UNSIGN or a matching SIGN waits for its save,
  and it's only tested that the save and the reply then follow.
- *Bad datagrams.* Working out a reply changes nothing, and never panics or loops, whatever the
  datagram holds. That assumes that memory and time don't run out.
- *Floods.* A datagram gets one reply at most, which goes to its sender, is no longer than it and isn't
  itself a request.

It's also proved that an election is refused just when it has a repeated or undeclared code, a portion
with no language, a contest on nobody's ballot, a portion that isn't in exactly one of the districts
that its contest rotates by, a ballot that's too long to send, a precinct with no portion, a portion
with no contests, no precincts, or a language on nobody's ballot. That proof begins after the JSON has been read.

**Only tested:**
- How many turns `by_voters` gives, and the order of the list of versions. These are compared with a
  plain model, on generated elections.
- That an entry that's called misplaced really is out of order, that as few as possible are named, and
  which one is named in a tie. These are compared with the textbook's method. Which copy is kept when
  position decides is also only tested.
- That findings about contests come first, and that no finding is repeated. A test also mends whole
  ballots by doing just what their reports say.
- That a well-formed request is recognized and can be read, reading its offset, and which `ERROR` or
  `PAD` a bad one gets.
- Reading the election's JSON, which characters a code may have, the wording of mistakes, and which of
  several is reported.
- That the edition changes with each field of the election. It's 64 bits of a hash, so two elections
  could share one by chance.
- That each datagram that arrives is passed on, unchanged, to be answered, and that lost, repeated,
  damaged and simultaneous requests change no answer. A script checks every version of a 5,000-precinct
  election over real sockets.
- That a sign-off or a take-back survives. Simulations kill the server, cut its power and fail its disk while
  several stations sign or unsign, and a script kills the real one. It also opens an older program's record.
- That a record which can't be used stops the start, and is left alone.
- That a save only succeeds in the folder that DIR leads to. Tests move, replace and empty the folder, before
  a save and during one.
- The rest of STATUS and TODO: the signer, `changed` or `unsigned`, the findings, the counts, the order and
  the dropped ballots, and that an edition keeps giving the same report. These are compared with a plain
  model, through generated take-backs, repeats and late changes. A script fetches a TODO of 12,250 versions
  while a station signs.
- `invent`, and the station in examples/.

**Checked at run time,** as the server starts: indexes and arithmetic that the compiler couldn't prove
safe, and that a contest's rotation covers each portion that votes in it. A failure there stops the start.
Each sign-off is checked again as it's added, to be for just its version's unsigned ballots, and each
take-back to be for just its version. The proof about TODO relies on that, and a failure would stop the
server.

An invented election of 5,000 precincts starts in 0.1 s and takes 20 MB, and a check takes about 0.1 ms.
One of 20,000 precincts, with nearly 70 contests on each ballot and few ballots alike, starts in 4 s and
takes 840 MB. Starting tries every contest against every portion, so a primary with 10,000 contests in
5,000 precincts starts in 8 s.

With 20,000 invented precincts, the station's `todo` takes under 0.1 s, and a sign-off takes about 1 ms on
a fast disk. Once all 12,250 versions are signed, the record takes 50 MB of disk, 30 MB of memory and
0.1 s of the start. Every sign-off is kept in memory with its proof, so 50,000 of them with nearly 70
contests each take 1 GB. An UNSIGN also takes about 1 ms. The record never shrinks: each UNSIGN or matching
SIGN that isn't a repeat adds a file, which typically takes 4 KB of disk.
