// `listings` groups portions by the position of their style, while its claims compare whole
// ballots. These say what its loop has built, and why the two come to the same.
part of catalog

spec fn Catalog.count_before(self, end: Int, style: Int, language: Code) -> Int {
  range_list(0, end).count(at => @has_style(at, style, language))
}

spec fn Catalog.has_style(self, at: Int, style: Int, language: Code) -> Bool {
  0 <= at < @portions.size and @style_of[at] == style and @portions[at].languages.has(language)
}

spec fn Catalog.names_first(self, listing: Listing, style: Int, language: Code) -> Bool {
  first = range_list(0, @portions.size).find_where(at => @has_style(at, style, language))
    else return false
  listing.language == language and listing.portion == @portions[first].code
}

proof fn Catalog.style_means_races(self, listing: Listing, style: Size, language: Code) {
  require @names_first(listing, style, language)
  require listing.portion_count == @count_before(@portions.size, style, language)
  claim style < @styles.size and @is_listing_of(listing, language, @styles.key_at(style))

  prove style < @styles.size
  prove every at in 0..@portions.size {
    @has_style(at, style, language) == @gets(at, language, @styles.key_at(style))
  }
}

pub proof fn Catalog.styles_differ(self, one: Int, other: Int) {
  require 0 <= one < @portions.size and 0 <= other < @portions.size
  claim (@style_of[one] == @style_of[other])
    == (ballot.races_for(@portions[one], @contests)
      == ballot.races_for(@portions[other], @contests))
}
