# Reviews

## 2027-01-09, of 5fda1d0

### Bug: after a late change, a repeated SIGN overwrites a later sign-off
S is `SENATE ADAMS BAKER CHEN`, M is `MAYOR DIAZ EVANS` and L is `LIBRARY-BOND YES NO`, each on a line of its
own. Pad each request, and use one record that starts empty.

1. Serve examples/alder.json, and send `SIGN a1 0 101-A en ann` with S / M / L.
2. Restart with EVANS taken out of MAYOR, and send `SIGN b1 0 101-A en bob` with S / `MAYOR DIAZ` / L.
3. Restart with the unchanged file. 101-A `en` is `changed since bob signed`, and TODO begins
   `signed 0 of 8 versions` / `101-A en 2 changed`.
4. Send step 1's datagram again, byte for byte.

**The right answer** is `matches`, with STATUS and TODO as in step 3. NOTES.md says that a repeat "leaves the
ballots as they are" and that a repeated datagram "never changes an answer" (rule 5). README.md says that a
repeat "undoes nothing", even after a restart.

**What it did:** 101-A `en` became `signed by ann`, and the version left TODO. Bob's sign-off no longer counts.
Served with step 2's file again, the ballot is `changed since ann signed`. Without step 4 it's `signed by bob`.

One restart is enough for a milder form. After step 1, restart with CITY added to 101-B's districts. 101-B `en`
is `unsigned`, until step 1's datagram comes again and makes it `signed by ann`.

The harm is small: the datagram has to outlive a restart, and what it signs is exactly today's ballot. The test
"a request isn't a repeat just because its ID was used before" expects this, so it looks deliberate, but it
and the written rule can't both be right.

### For the owner to decide
Each was tried. None is counted as a bug.
- **A take-back can be lost without warning if the folder is swapped while the server runs.** Sign 101-A `en`,
  rename the folder and put a copy at the old name. An UNSIGN is told `unsigned`, but it's saved in the renamed
  folder. A second server can start on the old name, and there the ballot is `signed by ann`. Should the server
  notice? It does if the folder is deleted.
- **Losing the last file now brings a wrong sign-off back.** Sign, unsign, and delete `sign-off-2`, as an
  unfinished copy might. The server starts without a word, and says `signed by ann`. README.md allows this, but
  before UNSIGN a record that looked older usually just meant more to proof.
- **A station that reuses an ID is told that it worked.** Send `UNSIGN 1 0 101-A en`, have bob sign, and send
  it again. The report is `unsigned`, and the ballot stays `signed by bob`. Likewise, a SIGN sent again after a
  take-back gets `matches` and signs nothing. This is the open question in NOTES.md.
- **A repeat of an old record's SIGN undoes a take-back,** since that record has no IDs. README.md says so.
- **A take-back misses a ballot that's away at the time.** Sign 101-A `en`, which signs 104-A too. Restart
  without precinct 104, unsign 101-A `en`, and restore the file. 104-A `en` is `signed by ann`, on the strength
  of the sheet that was taken back. The ticket asks for this, and 101-A keeps the version on TODO.
- **Anyone who can reach the port can fill the disk.** 20,000 UNSIGNs with new IDs and nothing to take back
  added 79 MB in 10 s. Nothing is logged of a take-back, or of who sent it.
- **If neither copy of a doubled contest is right, the worse may be kept.** With `SENATE X Y` first and
  `SENATE ADAMS BAKER` last, the printer is told to remove the last and make five mends to the first.

### What else was tried, on the built program, and found right
- 18,000 random SIGNs, UNSIGNs and repeats over 150 records, with a SIGKILL and a redrawn election every 12
  steps. Every BALLOT, STATUS and TODO, and TODO at earlier editions, agreed with a model written for this
  review. It used all four rotations, with ties. SIGNs were only repeated within one run, because of the bug above.
- 5,000 scrambled contests: the counts of missing, extra and misplaced names were the least possible.
- Eight stations signing and unsigning at once, through 60 stops by SIGKILL or SIGTERM. None of 8,000 answered
  changes was lost.
- A record that's cut short, reached through a link, in use, deleted in use, holding stray files or failing to save.
- Proofs with CRLF, tabs, a byte-order mark or the whole ballot twice, odd offsets, odd election names, and JSON
  with repeated, null or mistyped fields.
- A ballot of 64,969 bytes, and 20,000 precincts with from 3 to 49,000 versions. The slowest report was a SIGN
  that 31,000 portions share, at 6 s. A record of 43,000 sign-offs restarted in 2 s.

Power cuts and a disk that's really full weren't tried.

## 2027-01-09, a second review, of 9b40517

**No new bug was found.** This review looked where the first didn't. The code is the same, and the bug above
still shows.

### For the owner to decide
Each was tried, and none is counted as a bug. S, M and L are as above.
- **A sign-off that STATUS denied can appear after a restart.** Make the sync of the record's folder fail, and
  have ann sign 101-A `en` with S / M / L. The station exits with 2, the server logs `a sign-off wasn't saved`,
  and STATUS says `unsigned`. After a restart it's `signed by ann`. NOTES.md allows this. But if that was the
  wrong sheet, ann would see nothing to take back. Should README.md tell her to send an UNSIGN anyway?
- **If the folder is emptied while the server runs, later sign-offs are answered and then lost.** Sign once,
  run `rm DIR/*` to throw the record away, and sign another version. That gets `matches`, and nothing is
  logged. The next start refuses the record, since `election` is missing.
- **`todo` can say that all is done when ballots have fallen out of the file.** Sign the five `en` versions of
  examples/alder.json, and restart with `es` gone from every portion but still declared. `todo` prints just
  `signed 5 of 5 versions`, and exits with 0. A file with no precincts, portions or contests also starts, and
  `todo` exits with 0 on `signed 0 of 0 versions`. Should an unused language or an empty election be refused?
- **A typo in the election's `name` can't be mended without losing every sign-off.** With a full stop added to
  it, the start fails with `the record is for another election`, as README.md says. Nothing renames a record.
- **The time for a long TODO or SIGN grows about as the square of its length.** It only reached minutes far
  beyond the spec's hundreds of versions. These are the station's times, beside a report of like size:

  | Election | Slow report | Beside |
  |-|-|-|
  | 5,000 invented precincts, each in 19 languages, with offices rotated `by_precinct` (120,175 versions) | TODO 6 s, or 31 s for eight stations at once | VERSIONS 0.2 s |
  | The same, with 20,000 precincts (541,006 versions) | TODO 184 s | VERSIONS 5 s |
  | 20,000 portions that share one ballot of 17 measures | SIGN 7 s | CHECK 0.5 s |
  | 40,000 portions that share one ballot of 70 measures | SIGN 84 s | CHECK 2 s |

### What else was tried, on the built program, and found right
- 402 runs with strace set to give an I/O error, a full disk or a SIGKILL at one of nine kinds of system call,
  in a start or a save. No answered change was lost, and the record always opened and took new changes
  afterwards. A trace shows the file and then its folder synced before the reply.
- A slow disk: STATUS was answered meanwhile, and SIGTERM, SIGINT or SIGHUP in mid-save left a sound record.
  Of 1,500 requests behind a stalled save, the first 1,025 were carried out in order, and the rest dropped.
- Seven stations through a relay that lost, repeated and delayed datagrams both ways. Each of 8,789 SIGNs and
  UNSIGNs left the right STATUS, and 216 TODOs that were fetched meanwhile each added up.
- 100 records that the program from before UNSIGN wrote through late changes. Under three more changes each,
  the old and new programs gave the same STATUS and TODO.
- Every list of up to 7 names for a contest of four, with a stranger among them, and every proof of up to 6 right,
  wrong or foreign contests: 234,913 in all. By brute force, each report named as few entries as it could, kept
  to the rules for ties and copies, and gave the right order once its mends were made.
- `invent` piped into `serve`, and 1,038 invented elections of 1 to 10,001 precincts, which all started.
- Misshapen rotations, missing fields, codes that are the protocol's own words, odd line ends, and IPv6.
- A record inside another, and one that holds the election's file or a name that isn't UTF-8.
- 400 contests that list their districts precinct by precinct, in 5,000 precincts. That started in 7 s.

A real power cut still wasn't tried, and the full disk was only an injected error.
