// Puts a fragment in its place, and carries the stress marks along.
import ./flag { Flag }
import ./placement { Place }
import ./pronunciation { Pronunciation, Stress, Syllable }

// One reading of a fragment. If it has a final mark, that sets the stress of the next syllable.
pub data Filling { syllables: Pronunciation, next_stress: Stress? = none }

pub fn Filling.put_in(self, full: [Syllable], place: Place) -> Pronunciation {
  claim if @next_stress is some(given) {
    if splice_with_mark(full, place, @syllables, given) returns spliced {
      succeeds and result == spliced
    } else {
      fails
    }
  } else if splice(full, place, @syllables) returns spliced {
    succeeds and result == spliced
  } else {
    fails
  }

  stress = @next_stress else return splice(full, place, @syllables)
  splice_with_mark(full, place, @syllables, stress)
}

// Whether every syllable that's printed with neither its sounds nor its stress stays as it was.
pub fn Filling.keeps_unprinted(self, full: [Syllable], place: Place) -> Bool {
  claim if succeeds {
    filled = @put_in(full, place)
    result == every at, syllable in full {
      if at < place.start {
        filled[at].stress == syllable.stress
      } else if at > place.end or (at == place.end and @next_stress is none) {
        filled[at - full.size + filled.size].stress == syllable.stress
      }
    }
  }

  stresses = @put_in(full, place).map(syllable => syllable.stress)
  former = full.map(syllable => syllable.stress)
  printed_end = if @next_stress is none { place.end } else { place.end + 1 }
  stresses.starts_with(former[..place.start]) and stresses.ends_with(former[printed_end..])
}

fn splice(full: [Syllable], place: Place, fragment: [Syllable]) -> Pronunciation {
  require place.start < place.end <= full.size

  // No sound changes, or moves to another syllable.
  claim if succeeds {
    same_sounds(result, full[..place.start] + fragment + full[place.end..])
  }

  // The primary stress is neither lost nor doubled.
  claim if succeeds and primaries(full) == 1 and primaries(fragment) <= 1 { primaries(result) == 1 }

  // Only a fragment that takes the primary stress away is ever refused.
  claim if fails {
    primaries(fragment) == 0 and primaries(full[place.start..place.end]) > 0
  }

  // Every mark stays with its syllable, but for the primary stress when it's inherited or moved.
  claim if succeeds {
    every at, syllable in full[..place.start] + fragment + full[place.end..] {
      is_kept = at < place.start or at >= place.start + fragment.size
      if is_inherited(full, place, fragment)
          and at == place.start + heir_at(full, place, fragment) {
        result[at].stress is :primary
      } else if is_kept and syllable.stress is :primary and is_moved(full, place, fragment) {
        result[at].stress is :secondary
      } else {
        result[at].stress == syllable.stress
      }
    }
  }

  // It's refused just when no unmarked syllable corresponds to the one that had the stress.
  claim fails == (is_inherited(full, place, fragment) and not has_heir(full, place, fragment))
  claim if fails flag { flag is :unclear_stress }

  before = full[..place.start]
  replaced = full[place.start..place.end]
  after = full[place.end..]
  if has_primary(fragment) and not has_primary(replaced) {
    return demoted(before) + fragment + demoted(after)
  }

  joined = before + fragment + after
  if has_primary(joined) { return joined }
  stressed = replaced.find_where(syllable => syllable.stress is :primary) else return joined
  before + with_primary(fragment, stressed, replaced.size) + after
}

fn splice_with_mark(
  full: [Syllable],
  place: Place,
  fragment: [Syllable],
  stress: Stress,
) -> Pronunciation {
  require place.start < place.end < full.size
  claim if succeeds {
    same_sounds(result, full[..place.start] + fragment + full[place.end..])
      and result[place.start + fragment.size].stress == stress
  }

  // The primary stress is neither lost nor doubled.
  claim if succeeds
      and primaries(full) == 1
      and primaries(fragment) <= (if stress is :primary { 0 } else { 1 }) {
    primaries(result) == 1
  }

  // A primary mark is never refused, and the fragment's syllables then take over no stress.
  claim if stress is :primary {
    succeeds
      and every at, syllable in fragment { result[place.start + at].stress == syllable.stress }
  }

  // Around them, it only makes a primary stress secondary, and does so if it has displaced that.
  claim if succeeds and stress is :primary {
    displaces = primaries(full[place.start..place.end + 1]) == 0
    every at, syllable in full[..place.start] + fragment + full[place.end..] {
      if at < place.start or at > place.start + fragment.size {
        result[at].stress
          == if displaces and syllable.stress is :primary { :secondary } else { syllable.stress }
      }
    }
  }

  // Any other mark changes nothing else in what a hyphen would give, and is refused just when it
  // takes away the only primary stress of that.
  claim if stress is not :primary and splice(full, place, fragment) returns plain {
    next = place.start + fragment.size
    if plain[next].stress is :primary and primaries(plain) == 1 {
      fails :no_primary
    } else {
      succeeds and every at in 0..plain.size { at == next or result[at] == plain[at] }
    }
  }

  // A primary mark counts as the fragment's own, just as if its syllable had been printed.
  if stress is :primary {
    longer = Place { ..place, end: place.end + 1 }
    return splice(full, longer, fragment + [Syllable { ..full[place.end], stress }])
  }

  var syllables = splice(full, place, fragment)
  displaced = replace(edit syllables[place.start + fragment.size].stress, stress)
  if displaced is :primary and not has_primary(syllables) { fail Flag.no_primary }
  syllables
}

pub spec fn same_sounds(first: [Syllable], second: [Syllable]) -> Bool {
  first.size == second.size and every at in 0..first.size { first[at].sounds == second[at].sounds }
}

spec fn primaries(syllables: [Syllable]) -> Int {
  syllables.count(syllable => syllable.stress is :primary)
}

spec fn primaries_in(full: [Syllable], place: Place) -> Int {
  if place.start <= place.end <= full.size { primaries(full[place.start..place.end]) } else { 0 }
}

// The fragment brings a primary stress to syllables that had none.
spec fn is_moved(full: [Syllable], place: Place, fragment: [Syllable]) -> Bool {
  primaries(fragment) > 0 and primaries_in(full, place) == 0
}

// The fragment has no primary stress, and replaces all that the word had.
spec fn is_inherited(full: [Syllable], place: Place, fragment: [Syllable]) -> Bool {
  primaries(fragment) == 0 and primaries_in(full, place) == primaries(full) and primaries(full) > 0
}

// The fragment's only syllable, or else the one that's where the word's first primary stress was.
spec fn heir_at(full: [Syllable], place: Place, fragment: [Syllable]) -> Int {
  if fragment.size == 1 { return 0 }
  (full.find_where(syllable => syllable.stress is :primary) else 0) - place.start
}

spec fn has_heir(full: [Syllable], place: Place, fragment: [Syllable]) -> Bool {
  (fragment.size == 1 or fragment.size == place.end - place.start)
    and fragment.get(heir_at(full, place, fragment))?.stress == :unstressed
}

fn has_primary(syllables: [Syllable]) -> Bool {
  syllables.any(syllable => syllable.stress is :primary)
}

fn demoted(syllables: [Syllable]) -> Pronunciation {
  syllables.map(syllable => Syllable {
    ..syllable,
    stress: if syllable.stress is :primary { :secondary } else { syllable.stress },
  })
}

// Stresses the fragment's syllable that corresponds to `stressed` among those that it replaces.
fn with_primary(fragment: [Syllable], stressed: Size, replaced_count: Size) -> Pronunciation {
  require stressed < replaced_count

  if fragment.size != 1 and fragment.size != replaced_count { fail Flag.unclear_stress }
  heir = if fragment.size == 1 { 0 } else { stressed }
  if fragment[heir].stress is not :unstressed { fail Flag.unclear_stress }

  var syllables = copy fragment
  syllables[heir].stress = :primary
  syllables
}
