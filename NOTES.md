# Notes

## Open questions
- **Which eligibility rules?** A station sends only a portion and a language, so eligibility has to
  follow from the portion. Each portion has one electorate (residents, federal-only voters, one
  party), and a contest names the electorates and districts that it's open to, and any districts
  that it leaves out. Voters of two kinds at the same addresses are two portions.
- **Which rotation scheme?** SPEC.md names none, so the election file chooses among four. All of them
  move names from the top to the bottom, and none shuffles. Check yours against the local statute.
- **Who shares "that exact version"?** It's read as the expected version. If a wrong proof is exactly
  some other portion's ballot, the report says that too.
- **Who may ask?** Anyone who can reach the port. Ballots are public, and no request changes anything.
  Replies aren't signed, so the stations and the server belong on a network that the printer trusts.
- **Should a precinct with no portion, or a portion with no contests, stop the start?** Both are accepted,
  though either could be a slip in the file. Such a precinct has no version to proof and takes no turn,
  which shifts the rotation of those after it. For such a portion, a blank proof matches.

## Rules that must always hold
1. My ballot has every contest that I'm entitled to vote in, exactly once, and no other.
2. Rotation never adds or drops a candidate.
3. Two versions are called identical only when their language, contests and candidate orders all
   match, and no portion that shares a version is left off its list.
4. A proof passes only if it's exactly the expected ballot. If it fails, I'm told what to mend.
5. A lost, repeated or malformed datagram never changes an answer or stops the server.
6. Nobody can use the server to flood someone else: a reply is never longer than its request.
7. I'm never told to mend a contest's candidates when the proof has a right copy of that contest.

## Other rules that a user would notice
- Codes are compared exactly, so `en` isn't `EN`. A proof with a word that isn't a code is refused whole.
- The server won't start if a code is repeated or undeclared, a field is unknown, a portion has no
  language, a contest is on nobody's ballot, or a ballot is over 65,000 bytes and so can't be sent.
- A portion may have no contests, and a contest no candidates. Declared codes may go unused.
- If its port is in use or its socket fails, the server says so and exits with 1.
- The election is read once, so a changed file needs a restart.
- Under `by_voters`, precincts of equal size go in their declared order. Among candidates who lead for
  equally many voters, the one with fewer precincts goes first, and then the one filed earlier.
- Findings about contests come before those about candidates. Versions are listed in the order of
  their first portions.
- A missing or extra contest is one finding, and its candidates aren't listed. A misplaced contest has
  its candidates checked. Of a contest that's printed twice, only the copy that isn't extra does.
- "Misplaced" is about order among the other entries, so its two positions can be the same number.
  Where there's a choice, an entry that's at its expected position isn't the one named.
  If every copy of a code is out of order, the first is misplaced and the rest are extra.
  A wrong copy that loses to a right one takes no part in those choices, but it still has a position.
- `shared` lists other portions of the same precinct too, but never the one that was asked about.
- `invent` makes from 1 to 20,000 precincts.
