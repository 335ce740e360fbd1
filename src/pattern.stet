// A stress pattern, such as ˌ--ˈ-, replaces all of the stresses of the full form.
import ./flag { Flag }
import ./pronunciation { Pronunciation, Stress, Syllable }
import ./splice { same_sounds }
import ./symbols { Marks }
import ./vowels { Homes }

// There's one stress for each hyphen.
pub data Pattern { stresses: List<Stress> }

// Returns none unless `text` is just hyphens, each with one stress mark before it at most.
pub fn Pattern.read(text: Str, marks: Marks) -> Pattern? {
  if not text.ends_with("-") { return none }
  var stresses = List<Stress>(), stress = Stress.unstressed
  for c in text.chars {
    if c == '-' {
      stresses.push(replace(edit stress, :unstressed))
    } else if stress is :unstressed and c == marks.primary {
      stress = :primary
    } else if stress is :unstressed and c == marks.secondary {
      stress = :secondary
    } else {
      return none
    }
  }

  Pattern { stresses }
}

pub fn Pattern.of(syllables: [Syllable]) -> Pattern {
  Pattern { stresses: syllables.map(syllable => syllable.stress) }
}

pub fn Pattern.text(self, marks: Marks) -> Text {
  var text = ""
  for stress in @stresses {
    if stress.mark(marks) is some(mark) { text.push_char(mark) }
    text.push('-')
  }

  text
}

// `homes` says where the vowels are in each of the full form's readings. The fullest comes first.
pub fn Pattern.apply(self, readings: [Pronunciation], homes: [Homes]) -> List<Pronunciation> {
  require readings.size == homes.size > 0

  // Only stress changes: every reading keeps its sounds and syllables.
  claim if succeeds {
    result.size == readings.size and every which, reading in readings {
      same_sounds(result[which], reading) and @gives_stresses(result[which], homes[which])
    }
  }

  // No reading is left without a primary stress.
  claim if succeeds {
    every reading in result {
      any syllable in reading { syllable.stress is :primary }
    }
  }

  claim if @stresses.size != readings[0].size {
    fails :wrong_count(syllables) and syllables == readings[0].size
  } else {
    succeeds == (@stresses.has(:primary) and every found in homes { @fits(found) })
  }

  if @stresses.size != readings[0].size { fail Flag.wrong_count(readings[0].size) }
  if not @stresses.has(:primary) { fail Flag.no_primary }

  var restressed = List<Pronunciation>()
  for which, reading in readings { restressed.push(@restress(reading, homes[which])) }
  restressed
}

fn Pattern.restress(self, reading: [Syllable], homes: Homes) -> Pronunciation {
  claim if succeeds {
    same_sounds(result, reading) and @gives_stresses(result, homes)
  }

  claim succeeds == @fits(homes)

  var syllables = reading.map(syllable => Syllable { ..syllable, stress: :unstressed })
  for at, stress in @stresses {
    if stress is :unstressed { continue }
    home = homes[at] else fail Flag.stress_without_vowel
    if syllables[home].stress is not :unstressed { fail Flag.stresses_merge }
    syllables[home].stress = stress
  }

  syllables
}

// Each of the pattern's stresses is on the syllable that has its vowel, and there are no others.
spec fn Pattern.gives_stresses(self, syllables: [Syllable], homes: Homes) -> Bool {
  (every at, stress in @stresses {
    stress is :unstressed
      or (@stressed_home(at, homes) is some(home) and syllables.get(home)?.stress == stress)
  })
    and every home, syllable in syllables {
      syllable.stress is :unstressed
        or any at in 0..@stresses.size { @stressed_home(at, homes) == home }
    }
}

// Each hyphen that's stressed has a vowel, in a syllable of its own.
spec fn Pattern.fits(self, homes: Homes) -> Bool {
  every at, stress in @stresses {
    if stress is not :unstressed {
      @stressed_home(at, homes) is some(home)
        and every earlier in 0..at { @stressed_home(earlier, homes) != home }
    }
  }
}

spec fn Pattern.stressed_home(self, at: Int, homes: Homes) -> Size? {
  if 0 <= at < min(@stresses.size, homes.size) and @stresses[at] is not :unstressed {
    homes[at]
  } else {
    none
  }
}
