// Recognizes a fragment that drops a syllable, as -zhəl does in ˈyü-zhə-wəl. Changing a sound is
// cheaper than dropping two, so the cheapest place for such a fragment starts a syllable too late.
import ./placement { Place }
import ./pronunciation { Syllable }
import ./symbols { Sound, Symbols }

// The fragment was shortened from `place` together with the syllable before it, so putting it in
// `place` alone would double that syllable.
pub spec fn would_double(
  full: [Syllable],
  place: Place,
  fragment: [Syllable],
  symbols: Symbols,
) -> Bool {
  if not (0 < place.start < place.end <= full.size) { return false }
  shortened = sounds_of(fragment)
  first = shortened.first() else return false
  first_replaced = sounds_of(full[place.start..place.end]).first() else return false
  lacks_middle_of(shortened, sounds_of(full[place.start - 1..place.end]))
    and fragment.first()?.stress == full[place.start - 1].stress
    and first != first_replaced
    and not symbols.are_similar(first, first_replaced)
}

// `part` is `whole` with one unbroken stretch left out, and its first and last sounds kept.
spec fn lacks_middle_of(part: [Sound], whole: [Sound]) -> Bool {
  part.size < whole.size and any gap in 1..part.size {
    whole.starts_with(part[..gap]) and whole.ends_with(part[gap..])
  }
}

spec fn sounds_of(syllables: [Syllable]) -> [Sound] {
  syllables.flat_map(syllable => syllable.sounds)
}
