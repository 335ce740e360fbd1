// Finds the syllables of a full pronunciation that a fragment replaces.
import ./form { Hyphens }
import ./pronunciation { Syllable }
import ./similarity { distance, least_cost }
import ./symbols { Symbols }

// The syllables `start..end` of the full pronunciation.
pub data Place { start: Size, end: Size }

pub type Best = only(Place) | tied(Place, Place)

pub data Fit { cost: Int, best: Best }

// A fragment replaces at least one syllable, and leaves some on just the sides that have hyphens.
pub spec fn can_replace(start: Int, end: Int, size: Int, hyphens: Hyphens) -> Bool {
  0 <= start < end <= size and hyphens.before == (start > 0) and hyphens.after == (end < size)
}

// Returns none if `full` has too few syllables for the fragment's hyphens.
pub fn best_fit(
  full: [Syllable],
  fragment: [Syllable],
  hyphens: Hyphens,
  symbols: Symbols,
) -> Fit? {
  // No place is better than the fit, and if it names only one place, all the others are worse.
  claim every start in 0..full.size {
    every end in start + 1..full.size + 1 {
      if can_replace(start, end, full.size, hyphens) {
        beats(result, start, end, least_cost(full[start..end], fragment, symbols))
      }
    }
  }

  claim if result is some(Fit { cost, best: :only(place) }) {
    can_replace(place.start, place.end, full.size, hyphens)
      and least_cost(full[place.start..place.end], fragment, symbols) == cost
  }

  // A tie is a real one.
  claim if result is some(Fit { cost, best: :tied(first, second) }) {
    first != second
      and can_replace(first.start, first.end, full.size, hyphens)
      and can_replace(second.start, second.end, full.size, hyphens)
      and least_cost(full[first.start..first.end], fragment, symbols) == cost
      and least_cost(full[second.start..second.end], fragment, symbols) == cost
  }

  var fit: Fit? = none
  for start in 0..full.size {
    for end in start + 1..full.size + 1 {
      invariant if fit is some(Fit { best: :only(place), .. }) {
        place.start < start or (place.start == start and place.end < end)
      }

      if hyphens != Hyphens { before: start > 0, after: end < full.size } { continue }
      fit = consider(fit, Place { start, end }, distance(full[start..end], fragment, symbols))
    }
  }

  fit
}

pub spec fn beats(fit: Fit?, start: Int, end: Int, cost: Int) -> Bool {
  match fit {
    none => false
    some(Fit { cost: least, best: :only(place) }) =>
      least < cost or (least == cost and place.start == start and place.end == end)
    some(Fit { cost: least, best: :tied(_, _) }) => least <= cost
  }
}

fn consider(so_far: Fit?, place: Place, cost: Int) -> Fit {
  fit = so_far else return Fit { cost, best: :only(place) }
  if cost < fit.cost { return Fit { cost, best: :only(place) } }
  if cost == fit.cost and fit.best is :only(first) {
    return Fit { cost, best: :tied(first, place) }
  }

  fit
}
