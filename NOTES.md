# Notes

## Open questions
- **Which eligibility rules?** A station sends only a portion and a language, so eligibility has to
  follow from the portion. Each portion has one electorate (residents, federal-only voters, one
  party), and a contest names the electorates and districts that it's open to, and any districts
  that it leaves out. Voters of two kinds at the same addresses are two portions.
- **Which rotation scheme?** SPEC.md names none, so the election file chooses among four. All of them
  move names from the top to the bottom, and none shuffles. Check yours against the local statute.
- **Who shares "that exact version"?** It's read as the expected version. If a wrong proof is exactly
  some other portion's ballot, the report says that too.
- **Who may ask?** Anyone who can reach the port. Ballots are public, and no request changes anything.
  Replies aren't signed, so the stations and the server belong on a network that the printer trusts.

## Rules that must always hold
1. My ballot has every contest that I'm entitled to vote in, exactly once, and no other.
2. Rotation never adds or drops a candidate.
3. Two versions are called identical only when their language, contests and candidate orders all
   match, and no portion that shares a version is left off its list.
4. A proof passes only if it's exactly the expected ballot. If it fails, I'm told what to mend.
5. A lost, repeated or malformed datagram never changes an answer or stops the server.
6. Nobody can use the server to flood someone else: a reply is never longer than its request.
