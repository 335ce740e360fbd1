// A pronunciation is a list of syllables, with nothing optional left in it.
import unicode
import ./flag { Flag }
import ./form { Form, Sign }
import ./joining { is_syllable, join }
import ./symbols { Marks, Sound, Symbols }

pub type Stress = unstressed | secondary | primary

pub fn Stress.mark(self, marks: Marks) -> Char? {
  match self {
    :unstressed => none
    :secondary => marks.secondary
    :primary => marks.primary
  }
}

pub data Syllable {
  stress: Stress,
  sounds: List<Sound>,
  // How many of its letters were printed outside parentheses. Every reading of a form has all such
  // letters, so counting them finds the same spot in each.
  fixed_letters: Size,
  // Where its first and last letters were printed. These order the syllables of different readings.
  first_at: Size,
  last_at: Size,
}

pub type Pronunciation = List<Syllable>

pub fn Syllable.has_vowel(self) -> Bool { @sounds.any(sound => sound.role is :vowel) }

// Each optional part doubles a form's readings, so without a limit one garbled line could use up
// the memory, and end the run. This is far more than a dictionary needs.
const max_optional_parts = 16
pub const max_readings = 1 << max_optional_parts

// Returns a pronunciation for each choice of the form's optional parts, the fullest first.
pub fn of_form(form: Form, symbols: Symbols) -> List<Pronunciation> {
  claim if succeeds { result.size > 0 }

  if form.pieces.count(piece => piece is :optional(_)) > max_optional_parts {
    fail Flag.too_many_readings
  }

  var readings = List<Pronunciation>()
  for signs in form.readings() {
    stretches = read_stretches(signs, readings.first(), symbols)
    readings.push(of_stretches(stretches, symbols))
  }

  // All of a fragment may be optional, as in -(ə)-, but not all of a word.
  if not form.has_hyphen() and readings.any(reading => reading.is_empty()) { fail Flag.no_sounds }
  readings
}

// `fullest` is the reading with every optional part in, or none if this is that reading. Each of
// its stretches has to be a syllable already.
fn read_stretches(signs: [Sign], fullest: read Pronunciation?, symbols: Symbols) -> List<Syllable> {
  var stretches = List<Syllable>(), letters = "", stress = Stress.unstressed, fixed_letters = 0
  var first_at: Size = 0, last_at: Size = 0
  var seams = List<Size>()  // These are the places in `letters` where a break was left out.
  for sign in signs + [Sign.syllable_break] {
    next_stress: Stress = match sign {
      :letter(c, at, is_optional) => {
        if letters.is_empty() {
          first_at = at
        } else if fullest is some(syllables) and are_apart(last_at, at, syllables) {
          seams.push(letters.size)
        }

        last_at = at
        letters.push_char(c)
        if not is_optional { fixed_letters += 1 }
        continue
      }
      :syllable_break => :unstressed
      :secondary_mark => :secondary
      :primary_mark => :primary
    }

    // Breaks can meet where an optional syllable is left out, and then count as one.
    if not letters.is_empty() {
      sounds = read_sounds(unicode.nfc(letters), symbols)
      stretch = Syllable { stress, sounds, fixed_letters, first_at, last_at }
      if fullest is none and not is_syllable(stretch) {
        fail Flag.no_vowel(stretch.letters(symbols))
      }

      if seams.any(seam => consonants_merge(letters[..seam], letters[seam..], sounds, symbols)) {
        fail Flag.misread_when_joined(stretch.letters(symbols))
      }

      stretches.push(stretch)
    } else if stress is not :unstressed {
      fail Flag.stray_stress
    }

    letters.clear()
    seams.clear()
    fixed_letters = 0
    stress = next_stress
  }

  stretches
}

// Whether the letters that were printed at these positions are in different syllables.
fn are_apart(earlier: Size, later: Size, syllables: [Syllable]) -> Bool {
  later > earlier + 1 and syllables.any(syllable => earlier < syllable.first_at <= later)
}

// Whether two consonants meet where `left` and `right` do, and aren't both among the sounds that
// those have `together`. Vowels may merge, as in ˈfaɪ(.)ə, and a part of a symbol has to.
fn consonants_merge(left: Str, right: Str, together: [Sound], symbols: Symbols) -> Bool {
  before = read_sounds(unicode.nfc(left), symbols) catch _ { return false }
  after = read_sounds(unicode.nfc(right), symbols) catch _ { return false }
  before.last()?.role != :vowel and after.first()?.role != :vowel and before + after != together
}

fn of_stretches(take stretches: List<Syllable>, symbols: Symbols) -> Pronunciation {
  if stretches.all(stretch => is_syllable(stretch)) { return stretches }
  syllables = join(stretches) catch stranded {
    fail Flag.no_vowel(stretches[stranded.at].letters(symbols))
  }

  if syllables.first_where(syllable => not syllable.reads_back(symbols)) is some(misread) {
    fail Flag.misread_when_joined(misread.letters(symbols))
  }

  syllables
}

// Letters that were apart can make other symbols once they meet, as t and h do.
fn Syllable.reads_back(self, symbols: Symbols) -> Bool {
  sounds = read_sounds(unicode.nfc(@letters(symbols)), symbols) catch _ { return false }
  sounds == @sounds
}

fn Syllable.letters(self, symbols: Symbols) -> Text {
  @sounds.map(sound => symbols.spelling(sound)).join("")
}

fn read_sounds(letters: Str, symbols: Symbols) -> List<Sound> {
  var sounds = List<Sound>(), at = 0
  while at < letters.size {
    sound = symbols.first_sound(letters[at..])
      else fail Flag.unknown_symbol(unlisted(letters, at, sounds.last(), symbols))

    sounds.push(sound)
    at += symbols.spelling(sound).size
  }

  if sounds.count(sound => sound.role is :vowel) > 1 { fail Flag.several_vowels(letters) }
  sounds
}

// Names what the table lacks, when no symbol starts at `at`, just after the sound `previous`.
fn unlisted(letters: Str, at: Int, previous: Sound?, symbols: Symbols) -> Text {
  start = unicode.grapheme_start(letters, at)  // This keeps a diacritic with its letter.
  letter = unicode.first_graphemes(letters[start..], 1)
  if symbols.has(letter) and previous is some(sound) {
    // That sound took part of a listed symbol, as ts does from s̪ in a table with no t.
    return symbols.spelling(sound) + letter[at - start..]
  }

  letter
}

// A stress mark takes the place of a dot, but follows a hyphen, as is usual in dictionaries.
pub fn spell(syllables: [Syllable], symbols: Symbols) -> Text {
  marks = symbols.marks
  var text = ""
  for at, syllable in syllables {
    if at > 0 and (syllable.stress is :unstressed or marks.syllable_break == '-') {
      text.push_char(marks.syllable_break)
    }

    if syllable.stress.mark(marks) is some(mark) { text.push_char(mark) }
    for sound in syllable.sounds { text.add(symbols.spelling(sound)) }
  }

  text
}
