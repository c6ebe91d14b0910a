# Notes

## Open questions
None.

## Rules that must always hold
1. My ballot has every contest that I'm entitled to vote in, exactly once, and no other.
2. Rotation never adds or drops a candidate.
3. Two versions are called identical only when their language, contests and candidate orders all
   match, and no portion that shares a version is left off its list.
4. A proof passes only if it's exactly the expected ballot. If it fails, I'm told what to mend.
5. A lost, repeated or malformed datagram never changes an answer or stops the server.
6. Nobody can use the server to flood someone else: a reply is never longer than its request.
7. I'm never told to mend a contest's candidates when the proof has a right copy of that contest.
8. If the server starts, every declared precinct has a ballot to proof, and no blank proof passes.
9. A ballot is called signed only if someone signed exactly what it is today, for that portion and
   language.
10. A sign-off that was answered `matches` survives any crash or restart, until it's taken back.
11. TODO leaves out no version with a ballot that isn't signed.
12. An UNSIGN that was answered `unsigned` survives any crash or restart.
13. Taking back one version leaves every other ballot as it stood.
14. A new sign-off or take-back is only answered once it's saved in the folder that DIR leads to.
15. If the server starts, there's a ballot to proof, and one in every declared language.
16. A repeat never changes any ballot's STATUS, or TODO.

## Other rules that a user would notice
- Eligibility follows from the portion alone. Voters of two kinds at the same addresses are two portions.
- The election file chooses among four rotation schemes, and none of them shuffles names.
- The version that's shared is the expected one, even if the proof is wrong.
- Ballots are public, and only SIGN and UNSIGN change anything. Nothing is authenticated, so the stations
  and the server belong on a network that the printer trusts.
- A mistake that's found while the JSON is read puts its field's name in quotes.
- Codes are compared exactly, so `en` isn't `EN`. A proof with a word that isn't a code is refused whole.
- The server won't start if a code is repeated or undeclared, a field is unknown, a portion has no
  language, a contest is on nobody's ballot, or a ballot is over 65,000 bytes and so can't be sent.
- Nor will it start if a precinct has no portion, a portion has no contests, the election has no precincts,
  or a language is on nobody's ballot. Those are reported in that order, after any other mistake, and the
  first in its list is named.
- A portion may have 0 voters, and its precinct still takes its turn. A contest may have no candidates,
  and still counts as a contest. Declared electorates and districts may go unused.
- If its port is in use or its socket fails, the server says so and exits with 1.
- The election is read once, so a changed file needs a restart.
- Under `by_voters`, precincts of equal size go in their declared order. Among candidates who lead for
  equally many voters, the one with fewer precincts goes first, and then the one filed earlier.
- Findings about contests come before those about candidates. Versions are listed in the order of
  their first portions.
- A missing or extra contest is one finding, and its candidates aren't listed. A misplaced contest has
  its candidates checked. Of a contest that's printed twice, only the copy that isn't extra does.
- "Misplaced" is about order among the other entries, so its two positions can be the same number.
  Where there's a choice, an entry that's at its expected position isn't the one named.
  If every copy of a code is out of order, the first is misplaced and the rest are extra.
  A wrong copy that loses to a right one takes no part in those choices, but it still has a position.
- `shared` lists other portions of the same precinct too, but never the one that was asked about.
- `invent` makes from 1 to 20,000 precincts, and declares only the languages that its portions use.
- Without a record, `no_record` comes after `bad_request` and `bad_proof`, and ahead of other errors.
- A SIGN of a matching proof, or an UNSIGN, acts at any offset that its report has, and not just at 0.
- A SIGN or an UNSIGN that got no reply may still have been saved, and may only show after a restart.
- A copy of `election` or of the last file will do in its place, but a link or a folder of that name won't.
- An UNSIGN can't name an EDITION. Its reply has the election's, as a SIGN's does.
- A ballot that's no longer printed can't be taken back, so it stays `dropped`.
- A record belongs to its election's name from the first start, even if nothing is signed.
- The election is checked first, then the record, and then the port.
- A sign-off goes by the codes of its portion and language. A renamed portion is unsigned, and its old
  code is dropped. Dropped ballots don't affect how `todo` exits.
