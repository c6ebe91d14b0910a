// Every portion's ballot, worked out once, and which of them are identical.
import ./ballot { Race }
import ./election { Code, Election, Portion }
import ./rotation { PlannedContest }
import ./validate

part proofs/catalog

// One thing to print. Two are identical only if every part is.
pub data Version { language: Code, races: List<Race> }

// A style is a ballot's contests and candidate orders, in any language. Each is kept once, and is
// compared whole and never by a digest. `style_of` has the position of each portion's style.
pub type Catalog {
  pub readonly portions: List<Portion>,
  pub readonly contests: List<PlannedContest>,
  styles: Set<List<Race>>,
  pub readonly style_of: List<Size>,
}
  claim @contests.all_distinct(planned => planned.contest.code)
  claim @portions.all_distinct(portion => portion.code)
  claim every portion in @portions { portion.languages.all_distinct(language => language) }
  claim @style_of.size == @portions.size
  claim every at, style in @style_of {
    style < @styles.size and @styles.key_at(style) == ballot.races_for(@portions[at], @contests)
  }
  claim every at, style in @style_of {
    ballot.is_complete(@styles.key_at(style), @portions[at], @contests)
  }

// The server gets its catalog from `validate.checked_catalog`.
pub fn Catalog.new(election: Election) -> Catalog {
  proved require validate.is_valid(election)
  claim result.portions == election.portions
    and result.contests.map(planned => planned.contest) == election.contests

  claim every at, contest in election.contests {
    identical(result.contests[at], rotation.plan(election, contest))
  }

  contests = election.contests.map(contest => rotation.plan(election, contest))
  var styles = Set<List<Race>>(), style_of = List<Size>()
  for portion in election.portions {
    races = ballot.races_for(portion, contests)
    styles.add(races)
    style_of.push(styles.position(races) else panic("it was just added"))
  }

  Catalog { portions: election.portions, contests, styles, style_of }
}

// Returns the version for the portion at this position, or none if it isn't printed in the
// language.
pub fn Catalog.version_for(self, at: Size, language: Code) -> Version? {
  require at < @portions.size
  claim (result is none) == not @portions[at].languages.has(language)
  claim if result is some(version) {
    version.language == language and version.races == ballot.races_for(@portions[at], @contests)
  }

  claim if result is some(version) { ballot.is_complete(version.races, @portions[at], @contests) }

  if not @portions[at].languages.has(language) { return none }
  Version { language, races: @races_at(at) }
}

pub fn Catalog.races_at(self, at: Size) -> [Race] {
  require at < @portions.size

  @styles.key_at(@style_of[at])
}

// Whether the portion at this position is printed in the language, with just these races.
pub spec fn Catalog.gets(self, at: Int, language: Code, races: [Race]) -> Bool {
  0 <= at < @portions.size
    and @portions[at].languages.has(language)
    and ballot.races_for(@portions[at], @contests) == races
}

pub spec fn Catalog.all_that_get(self, language: Code, races: [Race]) -> [Int] {
  range_list(0, @portions.size).filter(at => @gets(at, language, races))
}

// Returns the positions of the portions that get exactly this version, in order.
pub fn Catalog.portions_with(self, version: Version) -> List<Size> {
  claim result == @all_that_get(version.language, version.races)

  // This follows from the first, but the compiler needs it to index by these with no guard.
  claim every at in result { at < @portions.size }

  wanted = @styles.position(version.races) else return []
  var positions = List<Size>()
  for at, style in @style_of {
    if style == wanted and @portions[at].languages.has(version.language) { positions.push(at) }
  }

  positions
}

// A version to proof: the first portion that gets it, and how many portions do.
pub data Listing { portion: Code, language: Code, portion_count: Int }

// The listing names the first portion that gets this version, and counts all that do.
pub spec fn Catalog.is_listing_of(self, listing: Listing, language: Code, races: [Race]) -> Bool {
  positions = range_list(0, @portions.size)
  first = positions.find_where(at => @gets(at, language, races)) else return false
  listing.language == language
    and listing.portion == @portions[first].code
    and listing.portion_count == positions.count(at => @gets(at, language, races))
}

// Lists each version once, in the order of the portions.
pub fn Catalog.listings(self) -> List<Listing> {
  // A version that's left off this list is never proofed.
  claim every portion in @portions {
    every language in portion.languages {
      any listing in result {
        @is_listing_of(listing, language, ballot.races_for(portion, @contests))
      }
    }
  }

  // Nothing is listed that isn't printed.
  claim every listing in result {
    any portion in @portions {
      @is_listing_of(listing, listing.language, ballot.races_for(portion, @contests))
    }
  }

  // No version is listed twice.
  claim result.all_distinct(listing => (listing.portion, listing.language))

  var listings = Map<(Size, Code), Listing>()
  for at, portion in @portions {
    invariant every earlier in 0..at {
      every language in @portions[earlier].languages {
        listings.has((@style_of[earlier], language))
      }
    }

    invariant every key, listing in listings {
      @names_first(listing, key.0, key.1)
        and listing.portion_count == @count_before(at, key.0, key.1)
    }

    for done, language in portion.languages {
      invariant every earlier in 0..at {
        every each in @portions[earlier].languages { listings.has((@style_of[earlier], each)) }
      }

      invariant every each in portion.languages[..done] { listings.has((@style_of[at], each)) }
      invariant every key, listing in listings {
        @names_first(listing, key.0, key.1)
          and listing.portion_count
            == @count_before(at, key.0, key.1)
              + Int(key.0 == @style_of[at] and portion.languages[..done].has(key.1))
      }

      prove not portion.languages[..done].has(language)
      prove if not listings.has((@style_of[at], language)) {
        (every earlier in 0..at { not @has_style(earlier, @style_of[at], language) })
          and @count_before(at, @style_of[at], language) == 0
      }

      first = Listing { portion: portion.code, language, portion_count: 0 }
      prove if not listings.has((@style_of[at], language)) {
        @names_first(first, @style_of[at], language)
      }

      listings.get_or_insert((@style_of[at], language), first).portion_count += 1
    }
  }

  prove every key, listing in listings {
    key.0 < @styles.size and @is_listing_of(listing, key.1, @styles.key_at(key.0))
  } by {
    @style_means_races(listing, key.0, key.1)
  }

  listings.values()
}
