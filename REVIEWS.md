# Reviews

## 2027-01-09, of 5fda1d0

### Bug: after a late change, a repeated SIGN overwrites a later sign-off
S is `SENATE ADAMS BAKER CHEN`, M is `MAYOR DIAZ EVANS` and L is `LIBRARY-BOND YES NO`, each on a line of its
own. Pad each request, and use one record that starts empty.

1. Serve examples/alder.json, and send `SIGN a1 0 101-A en ann` with S / M / L.
2. Restart with EVANS taken out of MAYOR, and send `SIGN b1 0 101-A en bob` with S / `MAYOR DIAZ` / L.
3. Restart with the unchanged file. 101-A `en` is `changed since bob signed`, and TODO begins
   `signed 0 of 8 versions` / `101-A en 2 changed`.
4. Send step 1's datagram again, byte for byte.

**The right answer** is `matches`, with STATUS and TODO as in step 3. NOTES.md says that a repeat "leaves the
ballots as they are" and that a repeated datagram "never changes an answer" (rule 5). README.md says that a
repeat "undoes nothing", even after a restart.

**What it did:** 101-A `en` became `signed by ann`, and the version left TODO. Bob's sign-off no longer counts.
Served with step 2's file again, the ballot is `changed since ann signed`. Without step 4 it's `signed by bob`.

One restart is enough for a milder form. After step 1, restart with CITY added to 101-B's districts. 101-B `en`
is `unsigned`, until step 1's datagram comes again and makes it `signed by ann`.

The harm is small: the datagram has to outlive a restart, and what it signs is exactly today's ballot. The test
"a request isn't a repeat just because its ID was used before" expects this, so it looks deliberate, but it
and the written rule can't both be right.

### For the owner to decide
Each was tried. None is counted as a bug.
- **A take-back can be lost without warning if the folder is swapped while the server runs.** Sign 101-A `en`,
  rename the folder and put a copy at the old name. An UNSIGN is told `unsigned`, but it's saved in the renamed
  folder. A second server can start on the old name, and there the ballot is `signed by ann`. Should the server
  notice? It does if the folder is deleted.
- **Losing the last file now brings a wrong sign-off back.** Sign, unsign, and delete `sign-off-2`, as an
  unfinished copy might. The server starts without a word, and says `signed by ann`. README.md allows this, but
  before UNSIGN a record that looked older usually just meant more to proof.
- **A station that reuses an ID is told that it worked.** Send `UNSIGN 1 0 101-A en`, have bob sign, and send
  it again. The report is `unsigned`, and the ballot stays `signed by bob`. Likewise, a SIGN sent again after a
  take-back gets `matches` and signs nothing. This is the open question in NOTES.md.
- **A repeat of an old record's SIGN undoes a take-back,** since that record has no IDs. README.md says so.
- **A take-back misses a ballot that's away at the time.** Sign 101-A `en`, which signs 104-A too. Restart
  without precinct 104, unsign 101-A `en`, and restore the file. 104-A `en` is `signed by ann`, on the strength
  of the sheet that was taken back. The ticket asks for this, and 101-A keeps the version on TODO.
- **Anyone who can reach the port can fill the disk.** 20,000 UNSIGNs with new IDs and nothing to take back
  added 79 MB in 10 s. Nothing is logged of a take-back, or of who sent it.
- **If neither copy of a doubled contest is right, the worse may be kept.** With `SENATE X Y` first and
  `SENATE ADAMS BAKER` last, the printer is told to remove the last and make five mends to the first.

### What else was tried, on the built program, and found right
- 18,000 random SIGNs, UNSIGNs and repeats over 150 records, with a SIGKILL and a redrawn election every 12
  steps. Every BALLOT, STATUS and TODO, and TODO at earlier editions, agreed with a model written for this
  review. It used all four rotations, with ties. SIGNs were only repeated within one run, because of the bug above.
- 5,000 scrambled contests: the counts of missing, extra and misplaced names were the least possible.
- Eight stations signing and unsigning at once, through 60 stops by SIGKILL or SIGTERM. None of 8,000 answered
  changes was lost.
- A record that's cut short, reached through a link, in use, deleted in use, holding stray files or failing to save.
- Proofs with CRLF, tabs, a byte-order mark or the whole ballot twice, odd offsets, odd election names, and JSON
  with repeated, null or mistyped fields.
- A ballot of 64,969 bytes, and 20,000 precincts with from 3 to 49,000 versions. The slowest report was a SIGN
  that 31,000 portions share, at 6 s. A record of 43,000 sign-offs restarted in 2 s.

Power cuts and a disk that's really full weren't tried.
