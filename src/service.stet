// Turns a request into its reply. Only a SIGN or an UNSIGN changes anything, and a repeat of one
// changes nothing, so a station can always ask again.
import json
import ./ballot { Race }
import ./catalog { Catalog, Version }
import ./compare
import ./election { Code, Election }
import ./progress { Progress }
import ./protocol { Edition, Question, Refusal, Request, ask_for_padding, min_request_size }
import ./record { BallotId, Entry, Record }
import ./validate

// The list of versions can run to many pages, so it's written once and not for each of them.
pub type Service {
  catalog: Catalog,
  edition: Edition,
  version_list: Text,
  progress: Progress? = none,
}
  claim @version_list == protocol.format_listings(@catalog.listings())
  claim validate.are_none_blank(@catalog)
  claim if @progress is some(so_far) {
    so_far.misses_nothing(@catalog) and so_far.version_count == @catalog.listings().size
  }

pub fn Service.new(election: Election) -> Service fails validate.Mistake {
  claim if succeeds {
    validate.is_valid(election)
      and result.catalog.portions == election.portions
      and result.catalog.contests.map(planned => planned.contest) == election.contests
  }

  claim if validate.is_valid(election) and Catalog(election) returns derived {
    succeeds == (validate.are_sendable(derived) and validate.covers_everyone(derived, election))
      and if succeeds { identical(result.catalog, derived) }
  }

  // If the server starts, every declared precinct has a ballot to proof.
  claim if succeeds {
    every precinct in election.precincts {
      any portion in election.portions {
        portion.precinct == precinct
          and portion.languages.first() is some(language)
          and result.prints(portion.code, language)
      }
    }
  }

  // If the server starts, there's a version to proof, and one in every declared language.
  claim if succeeds {
    result.catalog.listings().size > 0 and every language in election.languages {
      any listing in result.catalog.listings() { listing.language == language }
    }
  }

  edition = protocol.edition_of(json.encode(election))
  catalog = validate.checked_catalog(election)
  version_list = protocol.format_listings(catalog.listings())
  Service { catalog, edition, version_list }
}

// Until it has a record, the service refuses the requests about sign-offs.
pub fn Service.keep_record(edit self, take saved: Record) {
  @progress = Progress(@catalog, saved, @edition)
}

// Every ballot that's this version is signed.
spec fn Service.has_signed(self, language: Code, races: [Race]) -> Bool {
  @progress is some(so_far) and every at, portion in @catalog.portions {
    not @catalog.gets(at, language, races)
      or record.is_signed_in(
        so_far.record.changes,
        BallotId { portion: portion.code, language },
        races,
      )
  }
}

spec fn Service.has_heard(self, fingerprint: Text) -> Bool {
  @progress is some(so_far) and so_far.record.has_heard(fingerprint)
}

// The entry signs just the version's ballots that aren't signed, with this name and this proof. Or
// it changes nothing, and they're all signed already.
spec fn Service.is_signed_by(self, entry: Entry, signer: Code, version: Version) -> Bool {
  match entry.change {
    some(:sign_off(sign_off)) => sign_off.signer == signer
      and sign_off.version == version
      and @progress is some(so_far)
      and sign_off.portions == so_far.unsigned_with(@catalog, sign_off.version)
      and sign_off.portions.size > 0
    some(:take_back(_)) => false
    none => @has_signed(version.language, version.races)
  }
}

// The entry takes back just the ballots that share the named one's version. Or it changes nothing,
// and none of them has a sign-off.
spec fn Service.is_unsigned_by(self, entry: Entry, code: Code, language: Code) -> Bool {
  @progress is some(so_far) and every named in @catalog.portions {
    named.code != code or every at, portion in @catalog.portions {
      id = BallotId { portion: portion.code, language }
      is_shared = @catalog.gets(at, language, ballot.races_for(named, @catalog.contests))
      match entry.change {
        some(:take_back(take_back)) => take_back.language == language
          and take_back.portions.has(portion.code) == is_shared
          and every each in take_back.portions {
            any printed in @catalog.portions { printed.code == each }
          }
        some(:sign_off(_)) => false
        none => not is_shared or record.sign_off_for(so_far.record.changes, id) is none
      }
    }
  }
}

// What the server is to do about a datagram. After `save_first`, it saves the entry, adds it and
// asks again. The request is then a repeat, and gets its reply.
pub type Response = ignore | reply(List<u8>) | save_first(Unsaved)

// An entry that changes no ballot doesn't show which kind of request it's for, so this does.
pub data Unsaved { kind: EntryKind, entry: Entry }

pub table EntryKind | noun: Str {
  sign_off          | "sign-off"
  take_back         | "take-back"
}

pub fn Service.respond(self, datagram: [u8]) -> Response {
  // No datagram, however damaged, makes this crash or loop.
  claim never panics
  claim terminates

  // Whoever is named as the sender gets no more bytes than were sent in their name.
  claim if result is :reply(reply) { reply.size <= datagram.size }

  // Two servers can't be set to answering each other.
  claim if result is :reply(reply) {
    protocol.is_request(datagram) and not protocol.is_request(reply)
  }

  // A padded request is never ignored. If it can be read, it gets its own page of its own report,
  // unless it's refused or has to be saved first.
  claim if protocol.is_request(datagram) and datagram.size >= min_request_size {
    result is not :ignore
      and if protocol.parse_request(datagram) returns request
          and @report(request.question) returns report {
            request.offset > report.size
              or result is :save_first(_)
              or (result is :reply(page)
                and protocol.is_page_of(
                  page,
                  request,
                  @edition_for(request.question),
                  report,
                  datagram.size,
                ))
          }
  }

  // A SIGN is only told "matches", and an UNSIGN "unsigned", once it's in the record.
  claim if result is :reply(page) and page.starts_with("REPORT ") {
    if protocol.parse_request(datagram) returns request {
      is_heard = request.fingerprint() is some(fingerprint) and @has_heard(fingerprint)
      match request.question {
        :sign(_, _, _, _) => if @report(request.question) returns report
            and report.starts_with("matches\n") {
          is_heard
        }
        :unsign(_, _) => is_heard
        else => true
      }
    }
  }

  // Only an UNSIGN that isn't refused, or a SIGN that's to be told "matches", records anything, and
  // a repeat of either never does.
  claim if result is :save_first(unsaved) {
    datagram.size >= min_request_size
      and protocol.parse_request(datagram) returns request
      and @report(request.question) returns report
      and request.offset <= report.size
      and request.fingerprint() is some(fingerprint)
      and unsaved.entry.fingerprint == fingerprint
      and not @has_heard(fingerprint)
      and match request.question {
        :sign(_, language, signer, proof) => report.starts_with("matches\n")
          and @is_signed_by(unsaved.entry, signer, Version { language, races: proof })
        :unsign(code, language) => @is_unsigned_by(unsaved.entry, code, language)
        else => false
      }
  }

  if not protocol.is_request(datagram) or datagram.size < ask_for_padding.size { return :ignore }
  if datagram.size < min_request_size { return :reply(copy ask_for_padding.bytes) }
  @answer(datagram) catch refusal {
    :reply(protocol.format_refusal(protocol.request_id(datagram), refusal))
  }
}

fn Service.answer(self, datagram: [u8]) -> Response fails Refusal {
  require datagram.size >= min_request_size

  request = protocol.parse_request(datagram)
  report = @report(request.question)

  // The page comes first, so that a request with a bad offset is refused and saves nothing.
  page = protocol.format_page(request, @edition_for(request.question), report, datagram.size)
  if @unsaved_in(request, report) is some(unsaved) { :save_first(unsaved) } else { :reply(page) }
}

// Returns what has to be saved before the request can be sent this report.
fn Service.unsaved_in(self, request: Request, report: Str) -> Unsaved? fails Refusal {
  so_far = try @progress
  fingerprint = try request.fingerprint()
  match request.question {
    :sign(_, language, signer, proof) if report.starts_with("matches\n") => {
      version = Version { language, races: proof }
      Unsaved { kind: :sign_off, entry: try so_far.to_sign(@catalog, fingerprint, version, signer) }
    }
    :unsign(code, language) => {
      version = @expected_version(code, language)
      Unsaved { kind: :take_back, entry: try so_far.to_unsign(@catalog, fingerprint, version) }
    }
    else => none
  }
}

pub fn Service.add(edit self, take entry: Entry) {
  claim (old @progress) is some(before)
    and @progress is some(after)
    and after.record.changes == before.record.changes + record.changes_in(old entry)

  // A sign-off leaves its whole version signed.
  claim if (old entry).change is some(:sign_off(sign_off)) {
    @has_signed(sign_off.version.language, sign_off.version.races)
  }

  // A take-back leaves its own ballots with no sign-off, and every other ballot as it stood.
  claim if (old @progress) is some(before) and @progress is some(after) {
    if (old entry).change is some(change) and change is :take_back(_) {
      every id: BallotId {
        record.sign_off_for(after.record.changes, id)
          == if record.is_about(change, id) {
            none
          } else {
            record.sign_off_for(before.record.changes, id)
          }
      }
    }
  }

  // A request is heard once its entry is added, and is never forgotten.
  claim every fingerprint: Text {
    @has_heard(fingerprint)
      == ((old self).has_heard(fingerprint) or (old entry).fingerprint == fingerprint)
  }

  edit so_far = @progress else panic("without a record, nothing is unsaved")

  // allow(slow-guard): It was worked out before a wait, and checking costs less than the save did.
  so_far.add(@catalog, entry)
}

// Only the reports that sign-offs change have editions of their own.
fn Service.edition_for(self, question: Question) -> Edition {
  claim question is :status(_, _, _) | :todo(_) or result == @edition

  match question {
    :status(_, _, named) | :todo(named) => named else @progress?.latest_edition() else @edition
    :ballot(_, _) | :check(_, _, _) | :versions | :sign(_, _, _, _) | :unsign(_, _) => @edition
  }
}

fn Service.report(self, question: Question) -> Text fails Refusal {
  claim match question {
    :ballot(code, language) => succeeds == @prints(code, language)
      and if succeeds {
        every portion in @catalog.portions {
          portion.code != code
            or result == protocol.format_races(ballot.races_for(portion, @catalog.contests))
        }
      }
    :check(code, language, proof) => succeeds == @prints(code, language)
      and if succeeds { result == @check(code, Version { language, races: proof }) }
    :versions => succeeds and result == protocol.format_listings(@catalog.listings())
    :sign(code, language, _, proof) => succeeds
        == (@progress is not none and @prints(code, language))
      and if succeeds { result == @check(code, Version { language, races: proof }) }
    :unsign(code, language) => succeeds == (@progress is not none and @prints(code, language))
      and if succeeds { result == "unsigned\n" }
    :status(code, language, edition) => succeeds == (@knows(edition) and @prints(code, language))
      and if succeeds {
        result == @status(BallotId { portion: code, language }, edition)
      }
    :todo(edition) => succeeds == @knows(edition) and if succeeds { result == @todo(edition) }
  }

  match question {
    :ballot(code, language) => protocol.format_races(@expected_version(code, language).races)
    :check(code, language, proof) => @check(code, Version { language, races: proof })
    :versions => @version_list
    :sign(code, language, _, proof) => {
      if @progress is none { fail :no_record }
      @check(code, Version { language, races: proof })
    }
    :unsign(code, language) => {
      if @progress is none { fail :no_record }

      // This is only called for its refusal, if there's no such ballot.
      _ = @expected_version(code, language)
      "unsigned\n"
    }
    :status(code, language, edition) => @status(BallotId { portion: code, language }, edition)
    :todo(edition) => @todo(edition)
  }
}

spec fn Service.knows(self, edition: Edition?) -> Bool {
  @progress is some(so_far) and so_far.count_at(edition) is not none
}

fn Service.status(self, id: BallotId, edition: Edition?) -> Text fails Refusal {
  claim succeeds == (@knows(edition) and @prints(id.portion, id.language))

  // A ballot is called signed just if its latest sign-off was for exactly what it is today.
  claim if succeeds and @progress is some(so_far) and so_far.count_at(edition) is some(count) {
    every portion in @catalog.portions {
      portion.code != id.portion
        or result.starts_with("signed") == record.is_signed_in(
          so_far.record.changes[..count],
          id,
          ballot.races_for(portion, @catalog.contests),
        )
    }
  }

  so_far = @progress else fail :no_record
  count = so_far.count_at(edition) else fail :unknown_edition
  races = @expected_version(id.portion, id.language).races
  protocol.format_standing(so_far.record.standing(id, races, count), races)
}

fn Service.todo(self, edition: Edition?) -> Text fails Refusal {
  claim succeeds == @knows(edition)
  claim if succeeds and @progress is some(so_far) and so_far.count_at(edition) is some(count) {
    result
      == protocol.format_todo(@catalog.listings().size, so_far.left_after(count), so_far.dropped)
  }

  // No version with a ballot that isn't signed is left out.
  claim if @progress is some(so_far) and so_far.count_at(edition) is some(count) {
    every portion in @catalog.portions {
      every language in portion.languages {
        id = BallotId { portion: portion.code, language }
        races = ballot.races_for(portion, @catalog.contests)
        record.is_signed_in(so_far.record.changes[..count], id, races)
          or any version in so_far.left_after(count) { version.accounts_for(@catalog, id, races) }
      }
    }
  }

  so_far = @progress else fail :no_record
  count = so_far.count_at(edition) else fail :unknown_edition
  prove every at, portion in @catalog.portions {
    every language in portion.languages { so_far.keeps_track_of(@catalog, count, at, language) }
  }

  protocol.format_todo(so_far.version_count, so_far.left_after(count), so_far.dropped)
}

// Whether a portion with this code is printed in the language.
spec fn Service.prints(self, code: Code, language: Code) -> Bool {
  any portion in @catalog.portions { portion.code == code and portion.languages.has(language) }
}

fn Service.expected_version(self, code: Code, language: Code) -> Version fails Refusal {
  claim succeeds == @prints(code, language)
  claim if succeeds {
    result.language == language and every portion in @catalog.portions {
      portion.code != code or result.races == ballot.races_for(portion, @catalog.contests)
    }
  }

  at = @catalog.portions.find_where(portion => portion.code == code) else fail :unknown_portion
  @catalog.version_for(at, language) else fail :language_not_printed
}

// The other portions that get the expected version, and then those whose ballot a wrong proof is.
spec fn Service.sharing_lines(self, code: Code, expected: [Race], proof: Version) -> [u8] {
  portions = @catalog.portions
  shared = @catalog.all_that_get(proof.language, expected).filter(at => portions[at].code != code)
  fits = if proof.races == expected {
    []
  } else {
    @catalog.all_that_get(proof.language, proof.races)
  }

  protocol.portion_lines("shared", portions, shared)
    + protocol.portion_lines("fits", portions, fits)
}

fn Service.check(self, code: Code, proof: Version) -> Text fails Refusal {
  claim succeeds == @prints(code, proof.language)

  // A station is told "matches" for this portion's own ballot, and for nothing else.
  claim if succeeds {
    every portion in @catalog.portions {
      portion.code != code
        or result.starts_with("matches\n")
          == (proof.races == ballot.races_for(portion, @catalog.contests))
    }
  }

  // No blank proof passes.
  claim if succeeds and proof.races.is_empty() { not result.starts_with("matches\n") }

  // It's told every finding against that ballot, and everyone who shares it.
  claim if succeeds {
    every portion in @catalog.portions {
      if portion.code == code and ballot.races_for(portion, @catalog.contests) returns races {
        result
          == protocol.format_findings(compare.findings(races, proof.races))
            + @sharing_lines(code, races, proof)
      }
    }
  }

  expected = @expected_version(code, proof.language)
  findings = compare.findings(expected.races, proof.races)
  var text = protocol.format_findings(findings)
  prove findings.is_empty() == (proof.races == expected.races)

  portions = @catalog.portions
  alike = @catalog.portions_with(expected)
  prove alike == @catalog.all_that_get(proof.language, expected.races)
  others = alike.filter(at => portions[at].code != code)
  prove others == alike.filter(at => portions[at].code != code)
  text.add(protocol.format_portions("shared", portions, others))

  // A wrong proof is often the right one for somewhere else.
  if not findings.is_empty() {
    text.add(protocol.format_portions("fits", portions, @catalog.portions_with(proof)))
  }

  // This settles the text first, so the claims only have to match `expected` with the portion.
  prove text == protocol.format_findings(findings) + @sharing_lines(code, expected.races, proof)
  text
}
