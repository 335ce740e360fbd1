// Finds the syllables of a full pronunciation that a fragment replaces.
import ./form { Edges }
import ./pronunciation { Syllable }
import ./similarity { distance, least_cost }
import ./symbols { Symbols }

// The syllables `start..end` of the full pronunciation.
pub data Place { start: Size, end: Size }

pub type Best = only(Place) | tied(Place, Place)

pub spec fn Best.first(self) -> Place {
  match self {
    :only(place) | :tied(place, _) => place
  }
}

pub data Fit { cost: Int, best: Best }

const restress_cost = 5

// What it costs to put the fragment in place of the syllables `start..end`, by README.md.
pub spec fn cost_of(
  full: [Syllable],
  start: Int,
  end: Int,
  fragment: [Syllable],
  edges: Edges,
  symbols: Symbols,
) -> Int {
  if not (0 <= start <= end <= full.size) { return 0 }
  edits = least_cost(full[start..end], fragment, symbols)
  mark = edges.final_mark else return edits
  match (mark.stress, full.get(end)?.stress) {
    (:primary, some(:primary)) | (:secondary, some(:secondary)) => edits
    else => edits + 5
  }
}

pub fn Place.cost(
  self,
  full: [Syllable],
  fragment: [Syllable],
  edges: Edges,
  symbols: Symbols,
) -> Int {
  claim result == cost_of(full, @start, @end, fragment, edges, symbols)

  edits = distance(full[@start..@end], fragment, symbols)
  restresses = edges.final_mark is some(mark) and full.get(@end)?.stress != mark.stress
  if restresses { edits + restress_cost } else { edits }
}

// The place has a syllabic consonant, and no more consonants than the fragment has sounds.
pub spec fn needs_no_vowel_spec(full: [Syllable], place: Place, fragment: [Syllable]) -> Bool {
  opaque
  if not (place.start <= place.end <= full.size) { return false }
  sounds = full[place.start..place.end].flat_map(syllable => syllable.sounds)
  (any sound in sounds { sound.role is :syllabic })
    and sounds.count(sound => sound.role is :consonant | :syllabic)
      <= fragment.sum(syllable => syllable.sounds.size)
}

// Whether a fragment that has no vowel can stand for all of the place, as n can for ən.
pub fn Place.needs_no_vowel(self, full: [Syllable], fragment: [Syllable]) -> Bool {
  claim result == needs_no_vowel_spec(full, self, fragment)

  sounds = full[@start..@end].flat_map(syllable => syllable.sounds)
  consonants = sounds.count(sound => sound.role is not :vowel)
  sounds.any(sound => sound.role is :syllabic)
    and consonants <= fragment.sum(syllable => syllable.sounds.size)
}

// A fragment replaces at least one syllable, and leaves some on just the sides that have hyphens.
pub spec fn can_replace(start: Int, end: Int, size: Int, edges: Edges) -> Bool {
  0 <= start < end <= size
    and edges.hyphen_before == (start > 0)
    and edges.hyphen_after == (end < size)
}

// Returns none if `full` has too few syllables for the fragment's hyphens.
pub fn best_fit(full: [Syllable], fragment: [Syllable], edges: Edges, symbols: Symbols) -> Fit? {
  // No place is better than the fit, and if it names only one place, all the others are worse.
  claim every start in 0..full.size {
    every end in start + 1..full.size + 1 {
      if can_replace(start, end, full.size, edges) {
        beats(result, start, end, cost_of(full, start, end, fragment, edges, symbols))
      }
    }
  }

  claim if result is some(Fit { cost, best: :only(place) }) {
    can_replace(place.start, place.end, full.size, edges)
      and cost_of(full, place.start, place.end, fragment, edges, symbols) == cost
  }

  // A tie is a real one.
  claim if result is some(Fit { cost, best: :tied(first, second) }) {
    first != second
      and can_replace(first.start, first.end, full.size, edges)
      and can_replace(second.start, second.end, full.size, edges)
      and cost_of(full, first.start, first.end, fragment, edges, symbols) == cost
      and cost_of(full, second.start, second.end, fragment, edges, symbols) == cost
  }

  var fit: Fit? = none
  for start in 0..full.size {
    for end in start + 1..full.size + 1 {
      invariant if fit is some(Fit { best: :only(place), .. }) {
        place.start < start or (place.start == start and place.end < end)
      }

      if edges.hyphen_before != (start > 0) or edges.hyphen_after != (end < full.size) { continue }

      place = Place { start, end }
      fit = consider(fit, place, place.cost(full, fragment, edges, symbols))
    }
  }

  fit
}

pub spec fn beats(fit: Fit?, start: Int, end: Int, cost: Int) -> Bool {
  match fit {
    none => false
    some(Fit { cost: least, best: :only(place) }) =>
      least < cost or (least == cost and place.start == start and place.end == end)
    some(Fit { cost: least, best: :tied(_, _) }) => least <= cost
  }
}

fn consider(so_far: Fit?, place: Place, cost: Int) -> Fit {
  fit = so_far else return Fit { cost, best: :only(place) }
  if cost < fit.cost { return Fit { cost, best: :only(place) } }
  if cost == fit.cost and fit.best is :only(first) {
    return Fit { cost, best: :tied(first, place) }
  }

  fit
}
