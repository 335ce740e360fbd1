// Places a fragment in a full form that may have optional parts, and so several readings.
import ./dropped_syllable { drops_syllable, drops_syllable_spec }
import ./flag { Flag }
import ./form { Edges }
import ./placement { Place, beats, best_fit }
import ./pronunciation { Pronunciation, Syllable, spell }
import ./search { Search, fixed_letters, has_site, reaches_into_kept }
import ./symbols { Symbols }

// A fragment to place, and the readings of the full form to place it in.
pub data Query {
  readings: [Pronunciation],
  fragment: [Syllable],
  edges: Edges,
  symbols: read Symbols,
}

pub spec fn Query.search(self) -> Search {
  Search { readings: @readings, fragment: @fragment, edges: @edges, symbols: @symbols }
}

// A place in one of the full form's readings.
pub data Site { reading: Size, place: Place }

// How many fixed letters are on each side of a site. Sites with the same margins are in the same
// part of the printed form.
data Margins { letters_before: Int, letters_after: Int }

// Where a fragment goes. Both lists have a site for each reading that it goes into.
pub data Found {
  cheapest: List<Site>,
  cost: Int,
  // These also take in the syllable before, where the fragment was shortened from both.
  replaced: List<Site>,
}

pub fn Query.find(self) -> Found {
  // A tie is flagged, and so is a fragment with no place. Nothing else is.
  spec search = @search()
  claim if succeeds { not search.has_tie() }
  claim if fails flag { search.deserves(flag) }

  claim if succeeds { (result.cheapest, result.cost) == @cheapest_sites() }

  // A fragment leaves behind no syllable that it was shortened from, unless its hyphen needs that
  // syllable to stand for.
  claim if succeeds {
    every site in result.replaced {
      site.place.start <= 1
        or not drops_syllable_spec(@readings[site.reading], site.place, @fragment, @symbols)
    }
  }

  // Each place is the cheapest in its reading, and starts earlier just where "Dropped syllables" in
  // README.md says.
  claim if succeeds {
    result.replaced.size == result.cheapest.size and every at, site in result.cheapest {
      result.replaced[at].reading == site.reading
        and result.replaced[at].place.start == search.first_replaced(site)
        and result.replaced[at].place.end == site.place.end
    }
  }

  claim if succeeds {
    result.replaced.size > 0 and every site in result.replaced { search.has(site) }
  }

  // The hyphen in front always stands for something, in at least one reading.
  claim if succeeds and @edges.hyphen_before {
    any site in result.replaced { site.place.start > 0 }
  }

  // A final mark has a syllable to go to in every reading.
  claim if succeeds and @edges.final_mark is not none {
    every site in result.replaced { site.place.end < @readings[site.reading].size }
  }

  (cheapest, cost) = @cheapest_sites()

  // The hyphen in front may stand for nothing only if it stands for optional syllables in another
  // reading, as in (ri-)ˈnü-wəl, -ˈnül.
  hyphen_is_optional = cheapest.any(
    site => site.place.start > 1
      and @drops_syllable(site)
      and site.lengthened().margins(@readings).letters_before == 0
  )

  prove every site in cheapest {
    search.goes_into(site)
      and search.leaves_only_optional(site)
        == (site.place.start > 1
          and search.drops_syllable(site)
          and fixed_letters(@readings[site.reading][..site.place.start - 1]) == 0)
  }

  prove hyphen_is_optional == any site: Site { search.leaves_only_optional(site) }

  replaced = cheapest.map(site => {
    has_room = site.place.start > 1 or hyphen_is_optional
    if has_room and @drops_syllable(site) { site.lengthened() } else { site }
  })

  Found { cheapest, cost, replaced }
}

fn Query.drops_syllable(self, site: Site) -> Bool {
  drops_syllable(@readings[site.reading], site.place, @fragment, @symbols)
}

fn Site.lengthened(self) -> Site {
  Site { ..self, place: Place { ..@place, start: @place.start - 1 } }
}

// Whether the fragment is only some consonants of a syllable, as -ŋ- is in ˌɪn.kəmˈpliːt.
pub fn Query.is_part_of_syllable(self, cheapest: [Site]) -> Bool {
  proved require every site: Site { cheapest.has(site) == @search().goes_into(site) }
  claim result == @search().is_part_of_syllable()

  if @fragment.any(syllable => syllable.has_vowel()) { return false }
  cheapest.any(site => not site.place.needs_no_vowel(@readings[site.reading], @fragment))
}

// Whether the fragment is the start of a reading with no first vowel, as -ˈplēz is in p(ə-)ˈlēs.
pub fn Query.has_stray_hyphen(self, cost: Int, without_first_vowel: [Size]) -> Bool {
  proved require @search().is_least_cost(cost)
  claim result == @search().has_stray_hyphen(without_first_vowel)

  if not @edges.hyphen_before { return false }
  at_start = Edges { ..@edges, hyphen_before: false }
  spec bare = Search { ..@search(), edges: at_start }
  for reading in without_first_vowel {
    fit = best_fit(@readings[reading], @fragment, at_start, @symbols) else continue
    spec start = Site { reading, place: fit.best.first() }
    prove bare.is_allowed(start) and bare.cost(start) == fit.cost
    if fit.cost < cost { return true }
  }

  false
}

// Finds the one part of the printed form that the fragment fits best, and returns its place in
// each reading where it fits that well, and what that costs.
fn Query.cheapest_sites(self) -> (List<Site>, Int) {
  spec search = @search()
  claim if succeeds {
    every site: Site { result.0.has(site) == search.goes_into(site) }
  }

  // It's never guessed, lost, or put in two places of one reading.
  claim if succeeds { not search.has_tie() and result.0.size > 0 }
  claim if succeeds {
    every site: Site {
      if search.is_best(site) { result.0.has(site) }
    }
  }

  claim if succeeds {
    every at in 1..result.0.size { result.0[at - 1].reading < result.0[at].reading }
  }

  claim if succeeds { search.is_least_cost(result.1) }
  claim if fails flag { search.deserves(flag) }

  (winners, cost) = @best_sites()
  chosen = winners[0].margins(@readings)
  prove search.goes_into(winners[0])
  prove every site: Site {
    if search.goes_into(site) {
      search.same_margins(site, winners[0]) and search.cost(site) == cost
    }
  }

  var sites = List<Site>()
  for reading, full in @readings {
    invariant search.lists(sites, reading, 0, 0)

    // Here a hyphen may stand for nothing, in a reading that leaves out all that it stood for.
    for start in 0..full.size {
      invariant search.lists(sites, reading, start, 0)

      if start > 0 and not @edges.hyphen_before { continue }
      first_end = if @edges.hyphen_after { start + 1 } else { full.size }
      for end in first_end..full.size + 1 {
        invariant search.lists(sites, reading, start, end)

        site = Site { reading, place: Place { start, end } }
        if site.margins(@readings) != chosen { continue }
        if end == full.size and @edges.final_mark is not none { continue }
        if site.place.cost(full, @fragment, @edges, @symbols) != cost { continue }
        if @takes_from_hyphen(site, winners) { continue }
        prove search.goes_into(site)
        if sites.last() is some(rival) and rival.reading == reading {
          prove search.is_tie(rival, site)
          fail @ambiguity(rival, site)
        }

        sites.push(site)
      }
    }
  }

  if find_overlap(sites, @readings) is some((keeper, rival)) { fail @ambiguity(keeper, rival) }

  (sites, cost)
}

// Sites with equal margins can still differ in optional parts, as ˈmɪl.ɪ[jən] and ˈmɪl[ɪ.ən] do in
// ˈmɪl.(ɪ.)(j)ən. Returns one that keeps a letter, and one that reaches as far as that letter.
fn find_overlap(sites: [Site], readings: [Pronunciation]) -> (Site, Site)? {
  proved require every site in sites { has_site(readings, site) }
  claim if result is some((keeper, rival)) {
    sites.has(keeper) and sites.has(rival) and reaches_into_kept(readings, rival, keeper)
  } else {
    every keeper in sites {
      every rival in sites { not reaches_into_kept(readings, rival, keeper) }
    }
  }

  earliest = try sites.min_by(site => site.first_at(readings))
  latest = try sites.max_by(site => site.last_at(readings))
  for site in sites {
    full = readings[site.reading]
    if full.get(site.place.start - 1) is some(kept)
        and kept.last_at >= earliest.first_at(readings) {
      return (site, earliest)
    }

    if full.get(site.place.end) is some(kept) and kept.first_at <= latest.last_at(readings) {
      return (site, latest)
    }
  }

  none
}

fn Site.first_at(self, readings: [Pronunciation]) -> Size {
  readings[@reading][@place.start].first_at
}

fn Site.last_at(self, readings: [Pronunciation]) -> Size {
  readings[@reading][@place.end - 1].last_at
}

// Whether the site leaves a hyphen nothing, in a reading that has something for it to stand for.
// That's so of [pə]kə.li in (pə.)(kə.)li, -sə-, since the hyphen stands for pə in pə[kə]li.
fn Query.takes_from_hyphen(self, site: Site, winners: [Site]) -> Bool {
  full = @readings[site.reading]
  takes_before = @edges.hyphen_before
    and site.place.start == 0
    and winners.any(
      winner => full[0].first_at <= @readings[winner.reading][winner.place.start - 1].last_at
    )
  takes_after = @edges.hyphen_after
    and site.place.end == full.size
    and winners.any(
      winner => full[full.size - 1].last_at >= @readings[winner.reading][winner.place.end].first_at
    )
  takes_before or takes_after
}

// Returns the cheapest places that leave each hyphen a syllable, and what they cost.
fn Query.best_sites(self) -> (List<Site>, Int) {
  spec search = @search()
  claim if succeeds {
    result.0.size > 0
      and (every site in result.0 { search.is_best(site) and search.cost(site) == result.1 })
      and every site: Site {
        if search.is_best(site) { result.0.has(site) }
      }
  }

  claim if succeeds {
    every first in result.0 {
      every second in result.0 {
        search.same_margins(first, second) and (first == second or first.reading != second.reading)
      }
    }
  }

  claim if fails flag { search.deserves(flag) }

  fits = @readings.map(full => best_fit(full, @fragment, @edges, @symbols))
  least = fits.filter_map(fit => fit?.cost).min() else fail Flag.no_room
  prove every site: Site {
    if search.is_allowed(site) {
      beats(fits[site.reading], site.place.start, site.place.end, search.cost(site))
        and least <= search.cost(site)
    }
  }

  prove any site: Site { search.is_allowed(site) and search.cost(site) == least } by {
    if fits.find_where(fit => fit?.cost == least) is some(reading) and fits[reading] is some(fit) {
      place = fit.best.first()
      prove search.is_allowed(Site { reading, place })
        and search.cost(Site { reading, place }) == least
    }
  }

  prove every site: Site {
    search.is_best(site) == (search.is_allowed(site) and search.cost(site) == least)
  }

  var winners = List<Site>()
  for reading, found in fits {
    invariant every site in winners {
      site.reading < reading
        and search.is_allowed(site)
        and search.cost(site) == least
        and fits[site.reading]?.best == :only(site.place)
    }

    invariant every site: Site {
      if site.reading < reading and search.is_allowed(site) and search.cost(site) == least {
        winners.has(site)
      }
    }

    fit = found else continue
    if fit.cost > least { continue }
    match fit.best {
      :only(place) => winners.push(Site { reading, place })
      :tied(first, second) => {
        (one, rival) = (Site { reading, place: first }, Site { reading, place: second })
        prove search.is_best(one) and search.is_best(rival) and search.is_tie(one, rival)
        fail @ambiguity(one, rival)
      }
    }
  }

  margins = winners[0].margins(@readings)
  if winners.first_where(site => site.margins(@readings) != margins) is some(rival) {
    prove search.is_best(winners[0]) and search.is_best(rival) and search.is_tie(winners[0], rival)
    fail @ambiguity(winners[0], rival)
  }

  (winners, least)
}

fn Site.margins(self, readings: [Pronunciation]) -> Margins {
  claim result.letters_before == fixed_letters(readings[@reading][..@place.start])
  claim result.letters_after == fixed_letters(readings[@reading][@place.end..])

  full = readings[@reading]
  Margins {
    letters_before: full[..@place.start].sum(syllable => syllable.fixed_letters),
    letters_after: full[@place.end..].sum(syllable => syllable.fixed_letters),
  }
}

fn Query.ambiguity(self, first: Site, second: Site) -> Flag {
  :ambiguous(first.picture(@readings, @symbols), second.picture(@readings, @symbols))
}

// Shows an editor the place, as in bə[ˈnɑː]nə.
fn Site.picture(self, readings: [Pronunciation], symbols: Symbols) -> Text {
  full = readings[@reading]
  before = spell(full[..@place.start], symbols)
  inside = spell(full[@place.start..@place.end], symbols)
  after = spell(full[@place.end..], symbols)
  "{before}[{inside}]{after}"
}
