// Made-up words for tests to draw. Each set of marks or shapes is a type of its own, since drawing
// them through a `where` on one long table reaches fewer words.

// A shape is a syllable, or a few that belong together, and the mark goes before it.
pub data Part<M, S> { mark: M, shape: S }

pub type Word<P, least, most> = List<P> where least <= it.size <= most

pub fn texts_of<M: Shown, S: Shown>(parts: [Part<M, S>]) -> List<Text> {
  parts.map(part => "{part.mark}{part.shape}")
}

// This has a dot between all of the syllables, even before a stress mark.
pub fn joined<M: Shown, S: Shown>(parts: [Part<M, S>]) -> Text { texts_of(parts).join(".") }

pub fn written<M: Shown, S: Shown>(parts: [Part<M, S>]) -> Text {
  without_spare_dots(joined(parts))
}

// A stress mark takes the place of a dot.
pub fn without_spare_dots(form: Str) -> Text {
  form.replace(".ˈ", "ˈ").replace(".ˌ", "ˌ").replace(".(ˌ)", "(ˌ)").replace(".(ˈ)", "(ˈ)")
}

// Replaces up to two parts of the word.
pub fn variant_of<P: Copy>(word: [P], at: u8, count: u8, change: [P]) -> List<P> {
  start = Int(at) % word.size
  end = min(start + Int(count) % 3, word.size)
  word[..start] + change + word[end..]
}

// These have every kind of optional part, and consonants that lose their vowel.
pub type RichPart = Part<RichMark, RichShape>

pub table RichMark   | spelling: Str {
  unstressed         | ""
  secondary          | "ˌ"
  primary            | "ˈ"
  optional_secondary | "(ˌ)"
  optional_primary   | "(ˈ)"
}

pub table RichShape | spelling: Str {
  bare              | "a"
  short             | "ta"
  long              | "tai"
  affricate         | "tsa"
  other             | "ki"
  glide             | "jan"
  syllabic          | "tn"
  optional_sound    | "t(s)i"
  optional_coda     | "ka(n)"
  optional_vowel    | "t(a.)ni"
  optional_break    | "ki(.a)n"
  joining           | "a.k(a).ji"
  joining_stress    | "i.t(a.)ˌja"
}

// A word of these can be cut between any two parts, and nowhere else.
pub type SimplePart = Part<SimpleMark, SimpleShape>

pub table SimpleMark | spelling: Str {
  unstressed         | ""
  secondary          | "ˌ"
  primary            | "ˈ"
}

pub table SimpleShape | spelling: Str {
  bare                | "a"
  short               | "ta"
  long                | "tai"
  affricate           | "tsa"
  closed              | "sin"
  syllabic            | "tn"
  optional_sound      | "t(s)i"
  optional_syllable   | "t(a.)ni"
}

// Each sound of these is one letter. The stresses are all secondary, so none is moved.
pub type LetterPart = Part<LetterMark, LetterShape>

pub table LetterMark | spelling: Str {
  unstressed         | ""
  secondary          | "ˌ"
}

pub type LetterShape = a | ta | da | wa | ki | il | wal | twak

RichMark is Shown {
  fn text(self) -> Text { @spelling }
}

RichShape is Shown {
  fn text(self) -> Text { @spelling }
}

SimpleMark is Shown {
  fn text(self) -> Text { @spelling }
}

SimpleShape is Shown {
  fn text(self) -> Text { @spelling }
}

LetterMark is Shown {
  fn text(self) -> Text { @spelling }
}

LetterShape is Shown {
  fn text(self) -> Text { @name }
}
