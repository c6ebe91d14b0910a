# Notes

## Open questions
None.

## Rules that must always hold
1. My ballot has every contest that I'm entitled to vote in, exactly once, and no other.
2. Rotation never adds or drops a candidate.
3. Two versions are called identical only when their language, contests and candidate orders all
   match, and no portion that shares a version is left off its list.
4. A proof passes only if it's exactly the expected ballot. If it fails, I'm told what to mend, but
   never to mend a contest's candidates when the proof has a right copy of that contest.
5. A lost, repeated or malformed datagram never changes an answer or stops the server. So a repeat of
   a SIGN or an UNSIGN never changes any ballot's STATUS, or TODO.
6. Nobody can use the server to flood someone else: a reply is never longer than its request.
7. If the server starts, there's a ballot to proof, one in every declared precinct and one in every
   declared language, and no blank proof passes.
8. A ballot is called signed only if someone signed exactly what it is today, for that portion and
   language.
9. TODO leaves out no version with a ballot that isn't signed.
10. Taking back one version leaves every other ballot as it stood.
11. A new sign-off or take-back is only answered once it's saved in the folder that DIR leads to. It
    then survives any crash or restart, until a later one replaces it.

## Other rules that a user would notice
The election:
- Eligibility follows from the portion alone. Voters of two kinds at the same addresses are two portions.
- Codes are compared exactly, so `en` isn't `EN`.
- A portion may have 0 voters, and its precinct still takes its turn. A contest may have no candidates,
  and still counts as a contest.
- Under `by_voters`, precincts of equal size go in their declared order. Among candidates who lead for
  equally many voters, the one with fewer precincts goes first, and then the one filed earlier.
- `invent` makes from 1 to 20,000 precincts, and declares only the languages that its portions use.

Starting and stopping:
- The election is checked first, then the record, and then the port.
- Of several precincts, portions or languages with the same mistake, the first in its list is named.
- If its port is in use or its socket fails, the server says so and exits with 1.

Reports:
- A proof with a word that isn't a code is refused whole.
- Findings about contests come before those about candidates. Versions are listed in the order of
  their first portions.
- A missing or extra contest is one finding, and its candidates aren't listed. A misplaced contest has
  its candidates checked. Of a contest that's printed twice, only the copy that isn't extra does.
- A right copy of a contest is kept even if it's then misplaced. Position decides among several right
  copies, and among copies of a candidate. Positions count every line of the proof.
- "Misplaced" is about order among the other entries, so its two positions can be the same number.
  Where there's a choice, an entry that's at its expected position isn't the one named.
  If every copy of a code is out of order, the first is misplaced and the rest are extra.
  A wrong copy that loses to a right one takes no part in those choices, but it still has a position.
- `shared` lists other portions of the same precinct too, but never the one that was asked about.

Sign-offs:
- Without a record, `no_record` comes after `bad_request` and `bad_proof`, and ahead of other errors.
- A SIGN of a matching proof, or an UNSIGN, acts at any offset that its report has, and not just at 0.
  Its reply has the election's EDITION.
- A sign-off goes by the codes of its portion and language. A renamed portion is unsigned, and its old
  code is `dropped`. A dropped ballot can't be taken back, and doesn't affect how `todo` exits.
- A record belongs to its election's name from the first start, even if nothing is signed.
- A copy of `election` or of the last file will do in its place, but a link or a folder of that name won't.
  Nor will a copy of the whole folder, while the server runs.
- A SIGN or an UNSIGN gets no reply if the folder is moved or emptied during its save, or if 1,024 others
  are waiting for the disk.
- Records from before there was an UNSIGN still open, but a repeat of one of their SIGNs counts as new.
  That older program can't open a record that this one has added to.
