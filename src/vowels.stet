// Follows a form's vowels from its fullest reading into the others, by where they were printed.
import unicode
import ./form { Form, Sign }
import ./pronunciation { Pronunciation, Syllable }
import ./symbols { Symbols }

// For each syllable of the fullest reading, the syllable of some reading that has its vowel.
pub type Homes = List<Size?>

// `readings` are all of the form's own.
pub fn follow(form: Form, readings: [Pronunciation], symbols: Symbols) -> List<Homes> {
  origins = vowel_letters(form.fullest_reading(), readings[0], symbols)
  var all = List<Homes>()
  for which, signs in form.readings() {
    var homes: Homes = List.filled(readings[0].size, none)
    for printed_at, home in vowel_letters(signs, readings[which], symbols) {
      if origins.get(printed_at) is some(origin) { homes[origin] = home }
    }

    all.push(homes)
  }

  all
}

// Returns the positions of the readings that leave out the form's first vowel.
pub fn readings_without_first(
  form: Form,
  readings: [Pronunciation],
  symbols: Symbols,
) -> List<Size> {
  if readings.size == 1 { return [] }
  first = readings[0].find_where(syllable => syllable.has_vowel()) else return []

  // Following every reading is slow, and few words have that vowel in parentheses.
  signs = form.fullest_reading()
  origins = vowel_letters(signs, readings[0], symbols)
  if not signs.any(sign => sign is :letter(_, at, true) and origins.get(at) == first) { return [] }

  var found = List<Size>()
  for which, homes in follow(form, readings, symbols) {
    if homes[first] is none { found.push(which) }
  }

  found
}

// Maps where each letter of a vowel was printed to the syllable that it's in.
fn vowel_letters(signs: [Sign], reading: [Syllable], symbols: Symbols) -> Map<Size, Size> {
  var owners = List<Size?>()  // This has an item for each character, once they're decomposed.
  for at, syllable in reading {
    for sound in syllable.sounds {
      owner: Size? = if sound.role is :vowel { at } else { none }
      owners.grow_by(decomposed_size(symbols.spelling(sound)), owner)
    }
  }

  var letters = Map<Size, Size>(), done = 0
  for sign in signs {
    :letter(c, printed_at, _) = sign else continue
    if owners[done] is some(owner) { letters[printed_at] = owner }
    done += decomposed_size("{c}")
  }

  letters
}

// A symbol is in NFC and its printed letters may not be, but they agree in this.
fn decomposed_size(text: Str) -> Size { unicode.nfd(text).char_count() }
