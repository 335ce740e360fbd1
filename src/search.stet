// Says where a fragment belongs among the readings of a full form. This is only for claims, and
// sites.stet has the code.
import ./dropped_syllable { drops_syllable_spec }
import ./flag { Flag }
import ./form { Edges }
import ./placement { can_replace, cost_of, needs_no_vowel_spec }
import ./pronunciation { Pronunciation, Syllable }
import ./sites { Site }
import ./symbols { Symbols }

pub spec data Search {
  readings: [Pronunciation],
  fragment: [Syllable],
  edges: Edges,
  symbols: Symbols,
}

pub spec fn has_site(readings: [Pronunciation], site: Site) -> Bool {
  site.reading < readings.size and site.place.start < site.place.end <= readings[site.reading].size
}

pub spec fn Search.has(self, site: Site) -> Bool { has_site(@readings, site) }

pub spec fn Search.is_allowed(self, site: Site) -> Bool {
  @has(site) and can_replace(site.place.start, site.place.end, @readings[site.reading].size, @edges)
}

pub spec fn Search.cost(self, site: Site) -> Int {
  if not @has(site) { return 0 }
  cost_of(@readings[site.reading], site.place.start, site.place.end, @fragment, @edges, @symbols)
}

pub spec fn Search.is_best(self, site: Site) -> Bool {
  @is_allowed(site) and every other: Site {
    if @is_allowed(other) { @cost(site) <= @cost(other) }
  }
}

pub spec fn Search.is_least_cost(self, cost: Int) -> Bool {
  any site: Site { @is_best(site) and @cost(site) == cost }
}

pub spec fn fixed_letters(syllables: [Syllable]) -> Int {
  syllables.sum(syllable => syllable.fixed_letters)
}

pub spec fn Search.letters_before(self, site: Site) -> Int {
  if @has(site) { fixed_letters(@readings[site.reading][..site.place.start]) } else { 0 }
}

pub spec fn Search.letters_after(self, site: Site) -> Int {
  if @has(site) { fixed_letters(@readings[site.reading][site.place.end..]) } else { 0 }
}

pub spec fn Search.same_margins(self, first: Site, second: Site) -> Bool {
  @letters_before(first) == @letters_before(second)
    and @letters_after(first) == @letters_after(second)
}

// They're two places in one reading, or in different parts of the printed form.
pub spec fn Search.are_rivals(self, first: Site, second: Site) -> Bool {
  (first != second and first.reading == second.reading)
    or not @same_margins(first, second)
    or reaches_into_kept(@readings, first, second)
}

// In the printed form, `site` reaches as far as a letter that `other` leaves to a hyphen.
pub spec fn reaches_into_kept(readings: [Pronunciation], site: Site, other: Site) -> Bool {
  if not (has_site(readings, site) and has_site(readings, other)) { return false }
  (ours, theirs) = (readings[site.reading], readings[other.reading])
  (other.place.start > 0
      and ours[site.place.start].first_at <= theirs[other.place.start - 1].last_at)
    or (other.place.end < theirs.size
      and ours[site.place.end - 1].last_at >= theirs[other.place.end].first_at)
}

// The fragment goes into its best sites, and into those that are the same but for a hyphen that
// stands for nothing. A final mark always needs a syllable.
pub spec fn Search.goes_into(self, site: Site) -> Bool {
  @has(site)
    and (@edges.hyphen_before or site.place.start == 0)
    and (@edges.hyphen_after or site.place.end == @readings[site.reading].size)
    and (@edges.final_mark is none or site.place.end < @readings[site.reading].size)
    and (any best: Site {
      @is_best(best) and @same_margins(site, best) and @cost(site) == @cost(best)
    })
    and every best: Site {
      if @is_best(best) { @spares_hyphens(site, best) }
    }
}

// Where `site` leaves a hyphen nothing, its reading lacks all that the hyphen stands for in `best`.
pub spec fn Search.spares_hyphens(self, site: Site, best: Site) -> Bool {
  if not (@has(site) and @has(best)) { return false }
  (ours, theirs) = (@readings[site.reading], @readings[best.reading])
  (site.place.start > 0
      or best.place.start == 0
      or ours[0].first_at > theirs[best.place.start - 1].last_at)
    and (site.place.end < ours.size
      or best.place.end == theirs.size
      or ours[ours.size - 1].last_at < theirs[best.place.end].first_at)
}

pub spec fn Search.is_tie(self, first: Site, second: Site) -> Bool {
  @goes_into(first) and @goes_into(second) and @are_rivals(first, second)
}

pub spec fn Search.has_tie(self) -> Bool {
  any first: Site {
    any second: Site { @is_tie(first, second) }
  }
}

// A fragment is only refused if it has no place, or fits two equally well.
pub spec fn Search.deserves(self, flag: Flag) -> Bool {
  match flag {
    :no_room => every site: Site { not @is_allowed(site) }
    :ambiguous(_, _) => @has_tie()
    else => false
  }
}

// Where the fragment starts to replace syllables, if `site` is its cheapest place.
pub spec fn Search.first_replaced(self, site: Site) -> Int {
  has_room = site.place.start > 1 or any other: Site { @leaves_only_optional(other) }
  if @drops_syllable(site) and has_room { site.place.start - 1 } else { site.place.start }
}

pub spec fn Search.drops_syllable(self, site: Site) -> Bool {
  @has(site) and drops_syllable_spec(@readings[site.reading], site.place, @fragment, @symbols)
}

// The fragment drops a syllable here, and its hyphen still stands for some, all of them optional.
pub spec fn Search.leaves_only_optional(self, site: Site) -> Bool {
  @goes_into(site)
    and @drops_syllable(site)
    and site.place.start > 1
    and every syllable in @readings[site.reading][..site.place.start - 1] {
      syllable.fixed_letters == 0
    }
}

// The fragment has no vowel, and can't stand for all of its cheapest place in some reading.
pub spec fn Search.is_part_of_syllable(self) -> Bool {
  (every syllable in @fragment {
    every sound in syllable.sounds { sound.role is not :vowel }
  })
    and any site: Site {
      @goes_into(site) and not needs_no_vowel_spec(@readings[site.reading], site.place, @fragment)
    }
}

// With no hyphen in front, it would cost less in one of these readings than it now does anywhere.
pub spec fn Search.has_stray_hyphen(self, among: [Size]) -> Bool {
  at_start = Search { ..self, edges: Edges { ..@edges, hyphen_before: false } }
  any start: Site {
    among.has(start.reading) and at_start.is_allowed(start) and every site: Site {
      if @is_allowed(site) { at_start.cost(start) < @cost(site) }
    }
  }
}

// `sites` has one site for a reading at most, and all of them that come before this place.
pub spec fn Search.lists(self, sites: [Site], reading: Int, start: Int, end: Int) -> Bool {
  (every site in sites { @goes_into(site) and is_before(site, reading, start, end) })
    and (every site: Site {
      if @goes_into(site) and is_before(site, reading, start, end) { sites.has(site) }
    })
    and every i in 0..sites.size {
      every j in i + 1..sites.size { sites[i].reading < sites[j].reading }
    }
}

spec fn is_before(site: Site, reading: Int, start: Int, end: Int) -> Bool {
  site.reading < reading
    or (site.reading == reading
      and (site.place.start < start or (site.place.start == start and site.place.end < end)))
}
