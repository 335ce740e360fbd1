// Recognizes a fragment that drops a syllable, as -zhəl does in ˈyü-zhə-wəl. Changing a sound is
// cheaper than dropping two, so the cheapest place for such a fragment starts a syllable too late.
import ./placement { Place }
import ./pronunciation { Syllable }
import ./symbols { Sound, Symbols }

// The fragment was shortened from `place` together with the syllable before it, so putting it in
// `place` alone would double that syllable.
pub spec fn drops_syllable_spec(
  full: [Syllable],
  place: Place,
  fragment: [Syllable],
  symbols: Symbols,
) -> Bool {
  if not (0 < place.start < place.end <= full.size) { return false }
  shortened = sounds_of(fragment)
  first = shortened.first() else return false
  first_replaced = sounds_of(full[place.start..place.end]).first() else return false
  lacks_middle_spec(shortened, sounds_of(full[place.start - 1..place.end]))
    and fragment.first()?.stress == full[place.start - 1].stress
    and first != first_replaced
    and not symbols.are_similar(first, first_replaced)
}

// `part` is `whole` with some consecutive sounds left out, and its first and last sounds kept.
spec fn lacks_middle_spec(part: [Sound], whole: [Sound]) -> Bool {
  part.size < whole.size and any gap in 1..part.size {
    part[..gap] == whole[..gap] and part[gap..] == whole[gap + whole.size - part.size..]
  }
}

spec fn sounds_of(syllables: [Syllable]) -> [Sound] {
  syllables.flat_map(syllable => syllable.sounds)
}

// Returns whether the fragment also replaces the syllable before `place`, hyphens permitting.
pub fn drops_syllable(
  full: [Syllable],
  place: Place,
  fragment: [Syllable],
  symbols: Symbols,
) -> Bool {
  require place.start < place.end <= full.size
  claim result == drops_syllable_spec(full, place, fragment, symbols)

  if place.start == 0 or fragment.first()?.stress != full[place.start - 1].stress { return false }
  shortened = fragment.flat_map(syllable => syllable.sounds)
  whole = full[place.start - 1..place.end].flat_map(syllable => syllable.sounds)
  if not lacks_middle(shortened, whole) { return false }

  // A place that starts like the fragment is the one that was meant, as in ˈkan-də-ˌdāt, -dət.
  replaced = full[place.start..place.end].flat_map(syllable => syllable.sounds)
  replaced.first() is some(first)
    and shortened[0] != first
    and not symbols.are_similar(shortened[0], first)
}

// The two ends can overlap where a sound repeats, and then the gap could be in several places.
fn lacks_middle(part: [Sound], whole: [Sound]) -> Bool {
  claim result == lacks_middle_spec(part, whole)

  head = part.common_prefix(whole).size
  tail = part.common_suffix(whole).size
  2 <= part.size < whole.size and head > 0 and tail > 0 and head + tail >= part.size
}
