// Consonants that have lost their vowel open the next syllable, as p does in ˈse-p(ə-)ˌrāt.
// A stretch is what stands between two breaks or stress marks, whether or not it's a syllable.
import ./pronunciation { Pronunciation, Syllable }
import ./symbols { Sound }

pub fn is_syllable(stretch: Syllable) -> Bool {
  claim result == any sound in stretch.sounds { sound.role is :vowel | :syllabic }

  stretch.sounds.any(sound => sound.role is not :consonant)
}

// The stretch at this position is no syllable, and can't join one.
pub data Stranded { at: Size }

pub fn join(stretches: [Syllable]) -> Pronunciation {
  // No sound is added, lost, changed or reordered.
  claim if succeeds { sounds_of(result) == sounds_of(stretches) }

  // Each syllable keeps its stress and its sounds, and gains only consonants, in front of them.
  claim if succeeds {
    are_opened(result, stretches.filter(stretch => is_syllable(stretch)))
  }

  // It's refused just when a stretch that's no syllable has a stress mark, or comes last.
  claim fails == any at in 0..stretches.size { is_stranded(stretches, at) }
  claim if fails stranded { is_stranded(stretches, stranded.at) }

  var syllables = List<Syllable>(), start: Size = 0
  for at, stretch in stretches {
    invariant start <= at and every waiting in stretches[start..at] { not is_syllable(waiting) }
    invariant sounds_of(syllables) == sounds_of(stretches[..start])
    invariant are_opened(syllables, stretches[..at].filter(done => is_syllable(done)))

    if is_syllable(stretch) {
      syllables.push(opened(stretch, stretches[start..at]))
      start = at + 1
    } else if stretch.stress is not :unstressed or at == stretches.size - 1 {
      fail Stranded { at }
    }
  }

  syllables
}

fn opened(syllable: Syllable, openers: [Syllable]) -> Syllable {
  Syllable {
    ..syllable,
    sounds: openers.flat_map(opener => opener.sounds) + syllable.sounds,
    fixed_letters: openers.sum(opener => opener.fixed_letters) + syllable.fixed_letters,
    first_at: openers.first()?.first_at else syllable.first_at,
  }
}

spec fn sounds_of(stretches: [Syllable]) -> [Sound] {
  stretches.flat_map(stretch => stretch.sounds)
}

spec fn are_opened(joined: [Syllable], syllables: [Syllable]) -> Bool {
  joined.size == syllables.size
    and every at, syllable in syllables { is_opened(joined[at], syllable) }
}

spec fn is_opened(joined: Syllable, syllable: Syllable) -> Bool {
  gained = joined.sounds.size - syllable.sounds.size
  joined.stress == syllable.stress
    and gained >= 0
    and joined.sounds[gained..] == syllable.sounds
    and every sound in joined.sounds[..gained] { sound.role is :consonant }
}

spec fn is_stranded(stretches: [Syllable], at: Int) -> Bool {
  stretches.get(at) is some(stretch)
    and not is_syllable(stretch)
    and (stretch.stress is not :unstressed or at == stretches.size - 1)
}
