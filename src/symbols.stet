// The lexicographer's table: the sound symbols, which of them are alike, and the marks for stress
// and for syllable breaks.
import unicode

// A syllabic sound is a consonant that can make a syllable without a vowel.
pub type Role = vowel | consonant | syllabic

// A sound only has a meaning in the table that it came from.
pub type Sound { id: Size, pub readonly role: Role }

pub data Marks { syllable_break: Char = '.', primary: Char = 'ˈ', secondary: Char = 'ˌ' }

pub type Symbols {
  pub readonly marks: Marks = Marks {},
  spellings: List<Text> = [],  // This is indexed by a sound's id.
  sounds: Map<Text, Sound> = Map(),
  longest_spelling: Size = 0,
  similar: Set<(Size, Size)> = Set(),
}
  // No symbol contains a mark, so a form that's cut at a mark is never cut inside a symbol.
  claim every spelling in @spellings { not holds_mark(spelling, @marks) }
  claim are_distinct(@marks)
  claim every spelling, sound in @sounds {
    sound.id < @spellings.size
      and @spellings[sound.id] == spelling
      and spelling.size <= @longest_spelling
  }

// These are all the characters that mean something else in an entry, apart from spaces.
spec fn holds_mark(spelling: Str, marks: Marks) -> Bool {
  any c in spelling.char_list() {
    [marks.syllable_break, marks.primary, marks.secondary, '.', '-', ',', '(', ')'].has(c)
  }
}

spec fn are_distinct(marks: Marks) -> Bool {
  marks.syllable_break is '.' | '-'
    and marks.primary != marks.secondary
    and marks.primary is not '.' | '-' | ',' | '(' | ')'
    and marks.secondary is not '.' | '-' | ',' | '(' | ')'
}

pub type TableProblem =
  | unknown_keyword(Text)
  | listed_twice(Text)
  | not_listed(Text)
  | has_mark(Text)
  | lone_diacritic(Text)
  | bad_break
  | bad_stress

pub data TableError { line_number: Int, problem: TableProblem }

pub fn TableProblem.message(self) -> Text {
  match self {
    :unknown_keyword(word) =>
      "\"{word}\" isn't one of vowels, consonants, syllabic, similar, break and stress"
    :listed_twice(symbol) => "\"{symbol}\" is listed twice"
    :not_listed(symbol) => "\"{symbol}\" isn't listed as a sound above this line"
    :has_mark(symbol) => "the symbol \"{symbol}\" contains a stress mark or one of . - , ( )"
    :lone_diacritic(symbol) => "the diacritic in \" {symbol}\" has to be listed with its letter"
    :bad_break => "break takes either . or -"
    :bad_stress => "stress takes two different characters, other than . - , ( )"
  }
}

pub fn Symbols.read(text: Str) -> Symbols {
  var symbols = Symbols {}
  normalized = unicode.nfc(text.trim_prefix("\u{feff}"))
  for index, line in normalized.lines() {
    var words = unicode.words(line)
    if words.find_where(word => word.starts_with("#")) is some(comment) { words.truncate(comment) }
    if words.is_empty() { continue }
    symbols.apply(words[0], words[1..]) catch problem {
      fail TableError { line_number: index + 1, problem }
    }
  }

  symbols
}

fn Symbols.apply(edit self, keyword: Str, values: [Str]) {
  match keyword {
    "vowels" => for value in values { @add_sound(value, :vowel) }
    "consonants" => for value in values { @add_sound(value, :consonant) }
    "syllabic" => for value in values { @add_sound(value, :syllabic) }
    "similar" => @add_similar(values)
    "break" => @set_break(values)
    "stress" => @set_stress(values)
    else => fail TableProblem.unknown_keyword(keyword)
  }
}

fn Symbols.add_sound(edit self, spelling: Str, role: Role) {
  if @sounds.has(spelling) { fail TableProblem.listed_twice(spelling) }
  check_spelling(spelling, @marks)
  @sounds[spelling] = Sound { id: @spellings.size, role }
  @spellings.push(spelling)
  @longest_spelling = max(@longest_spelling, spelling.size)
}

fn Symbols.add_similar(edit self, spellings: [Str]) {
  var ids = List<Size>()
  for spelling in spellings {
    sound = @sounds.get(spelling) else fail TableProblem.not_listed(spelling)
    ids.push(sound.id)
  }

  for first in ids {
    for second in ids { @similar.add((first, second)) }
  }
}

fn Symbols.set_break(edit self, values: [Str]) {
  @marks.syllable_break = match values {
    ["."] => '.'
    ["-"] => '-'
    else => fail TableProblem.bad_break
  }
}

fn Symbols.set_stress(edit self, values: [Str]) {
  [first, second] = values else fail TableProblem.bad_stress
  marks = Marks { ..@marks, primary: stress_mark(first), secondary: stress_mark(second) }
  if marks.primary == marks.secondary { fail TableProblem.bad_stress }
  for spelling in @spellings { check_spelling(spelling, marks) }
  @marks = marks
}

fn stress_mark(word: Str) -> Char {
  [mark] = word.char_list() else fail TableProblem.bad_stress
  if is_punctuation(mark) or is_diacritic(mark) { fail TableProblem.bad_stress }
  mark
}

fn check_spelling(spelling: Str, marks: Marks) {
  letters = spelling.char_list()
  if letters.any(c => is_punctuation(c) or c == marks.primary or c == marks.secondary) {
    fail TableProblem.has_mark(spelling)
  }

  if letters.first() is some(first) and is_diacritic(first) {
    fail TableProblem.lone_diacritic(spelling)
  }
}

fn is_punctuation(c: Char) -> Bool { c is '.' | '-' | ',' | '(' | ')' }

fn is_diacritic(c: Char) -> Bool { unicode.category(c) is :nonspacing_mark }

fn has_diacritic_at(letters: Str, at: Int) -> Bool {
  letters.decode_char(at) is some((c, _)) and is_diacritic(c)
}

// Returns the sound that `letters` starts with, which have to be in NFC. Its symbol is the longest
// that parts no letter from its diacritic, or just the longest if they all do.
pub fn Symbols.first_sound(self, letters: Str) -> Sound? {
  claim if result is some(sound) { letters.starts_with(@spelling(sound)) }
  claim every symbol, _ in @sounds {
    if symbol.size > 0 and letters.starts_with(symbol) {
      result is some(sound) and is_as_good(letters, @spelling(sound).size, symbol.size)
    }
  }

  @longest_match(letters, may_part: false) else @longest_match(letters, may_part: true)
}

// Compares two symbols that `letters` starts with, by their sizes.
spec fn is_as_good(letters: Str, chosen: Size, other: Size) -> Bool {
  parts = has_diacritic_at(letters, chosen)
  if parts == has_diacritic_at(letters, other) { chosen >= other } else { not parts }
}

fn Symbols.longest_match(self, letters: Str, may_part: Bool) -> Sound? {
  claim if result is some(sound) {
    letters.starts_with(@spelling(sound))
      and (may_part or not has_diacritic_at(letters, @spelling(sound).size))
  }

  claim every symbol, _ in @sounds {
    if symbol.size > 0
        and letters.starts_with(symbol)
        and (may_part or not has_diacritic_at(letters, symbol.size)) {
      result is some(sound) and @spelling(sound).size >= symbol.size
    }
  }

  for size in reverse 1..min(@longest_spelling, letters.size) + 1 {
    invariant every symbol, _ in @sounds {
      if letters.starts_with(symbol) and (may_part or not has_diacritic_at(letters, symbol.size)) {
        symbol.size < size
      }
    }

    prove every symbol, _ in @sounds {
      if letters.starts_with(symbol) and symbol.size == size {
        letters.is_boundary(size) and letters[..size] == symbol
      }
    }

    start = letters.slice(0, size) else continue
    sound = @sounds.get(start) else continue
    if may_part or not has_diacritic_at(letters, size) { return sound }
  }

  none
}

pub fn Symbols.has(self, spelling: Str) -> Bool { @sounds.has(spelling) }

pub fn Symbols.spelling(self, sound: Sound) -> Str { @spellings[sound.id] }

pub fn Symbols.are_similar(self, first: Sound, second: Sound) -> Bool {
  @similar.has((first.id, second.id))
}
