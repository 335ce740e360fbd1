// A form is a pronunciation as it's printed, with its hyphens and parentheses.
import ./flag { Flag }
import ./pronunciation { Stress }
import ./symbols { Marks }

// One printed character. A letter's `printed_at` counts the characters before it.
pub type Sign =
  | letter(Char, printed_at: Size, is_optional: Bool)
  | syllable_break
  | primary_mark
  | secondary_mark

pub type Piece = fixed(Sign) | optional(List<Sign>)

// A stress mark that ends a fragment. It's for the next syllable of the full form.
pub data FinalMark { stress: Stress, is_optional: Bool } where stress is not :unstressed

// What a fragment has at its ends. Each hyphen stands for one or more syllables of the full form. A
// final mark counts as a hyphen after the fragment, whether or not one is printed.
pub data Edges { hyphen_before: Bool, hyphen_after: Bool, final_mark: FinalMark? = none }
  where hyphen_after or final_mark is none

pub data Form { edges: Edges, pieces: List<Piece> }

pub fn Form.read(text: Str, marks: Marks) -> Form {
  edges = Edges { hyphen_before: text.starts_with("-"), hyphen_after: text.ends_with("-") }
  pieces = read_pieces(text.trim_prefix("-").trim_suffix("-"), marks)
  if pieces.is_empty() { fail Flag.no_sounds }
  form = Form { edges, pieces }
  if has_stray_break(form.fullest_reading()) { fail Flag.stray_break }
  form.with_mark_apart()
}

// Takes any final mark out of the pieces. A break before it stays among them.
pub fn Form.with_mark_apart(take self) -> Form {
  if @pieces.size < 2 { return self }
  last = @pieces.size - 1
  mark = @pieces[last].as_mark() else return self
  Form { edges: Edges { ..@edges, hyphen_after: true, final_mark: mark }, pieces: @pieces[..last] }
}

// Returns none unless the piece is a stress mark, or one that's alone in parentheses.
pub fn Piece.as_mark(self) -> FinalMark? {
  is_optional = self is :optional(_)
  match self {
    :fixed(:primary_mark) | :optional([:primary_mark]) => FinalMark {
      stress: :primary,
      is_optional,
    }
    :fixed(:secondary_mark) | :optional([:secondary_mark]) => FinalMark {
      stress: :secondary,
      is_optional,
    }
    else => none
  }
}

// Returns the stress that each reading of the mark gives its syllable.
pub fn FinalMark.readings(self) -> List<Stress> {
  if @is_optional { [@stress, :unstressed] } else { [@stress] }
}

fn FinalMark.text(self, marks: Marks) -> Text {
  mark = @stress.mark(marks) else panic("a final mark is stressed")
  if @is_optional { "({mark})" } else { "{mark}" }
}

fn read_pieces(text: Str, marks: Marks) -> List<Piece> {
  var pieces = List<Piece>(), open_group: List<Sign>? = none
  for at, c in text.char_list() {
    if c == '(' {
      if open_group is not none { fail Flag.bad_parentheses }
      open_group = List<Sign>()
    } else if c == ')' {
      signs = open_group.take() else fail Flag.bad_parentheses
      if signs.is_empty() { fail Flag.bad_parentheses }
      pieces.push(:optional(signs))
    } else if edit open_group is some(signs) {
      signs.push(Sign.read(c, at, marks, is_optional: true))
    } else {
      pieces.push(:fixed(Sign.read(c, at, marks, is_optional: false)))
    }
  }

  if open_group is not none { fail Flag.bad_parentheses }
  pieces
}

fn Sign.read(c: Char, printed_at: Size, marks: Marks, is_optional: Bool) -> Sign {
  if c == marks.syllable_break { return :syllable_break }
  if c == marks.primary { return :primary_mark }
  if c == marks.secondary { return :secondary_mark }
  :letter(c, printed_at, is_optional)
}

fn has_stray_break(signs: [Sign]) -> Bool {
  for at, sign in signs {
    if sign is not :syllable_break { continue }
    if at == 0 or at == signs.size - 1 or signs[at - 1] is :syllable_break { return true }
  }

  false
}

pub fn Form.has_hyphen(self) -> Bool { @edges.hyphen_before or @edges.hyphen_after }

// Returns the signs with every optional part included.
pub fn Form.fullest_reading(self) -> List<Sign> {
  var reading = List<Sign>()
  for piece in @pieces {
    match piece {
      :fixed(sign) => reading.push(sign)
      :optional(signs) => reading.extend(signs)
    }
  }

  reading
}

// Returns the signs for every choice of optional parts. This comes before letters are grouped into
// sounds, because a part of a symbol can be optional, as in n(t)ʃ or i(ː).
pub fn Form.readings(self) -> List<List<Sign>> {
  claim result.size > 0

  var readings: List<List<Sign>> = [List<Sign>()]
  for piece in @pieces {
    match piece {
      :fixed(sign) => for edit reading in readings { reading.push(sign) }
      :optional(signs) =>
        readings = readings.flat_map(reading => [reading + signs, reading + when_left_out(signs)])
    }
  }

  readings
}

// A stress mark also starts a syllable, which is still there when the stress isn't.
fn when_left_out(signs: [Sign]) -> List<Sign> {
  if signs is [:primary_mark | :secondary_mark] { [:syllable_break] } else { [] }
}

// A hyphen follows a final mark only where the break is a dot, as is usual in dictionaries.
pub fn Form.text(self, marks: Marks) -> Text {
  claim if @edges.hyphen_before { result.starts_with("-") }
  claim if @edges.hyphen_after and @edges.final_mark is none { result.ends_with("-") }

  var text = ""
  if @edges.hyphen_before { text.push('-') }
  for piece in @pieces {
    match piece {
      :fixed(sign) => text.push_char(sign.char(marks))
      :optional(signs) => {
        text.push('(')
        for sign in signs { text.push_char(sign.char(marks)) }
        text.push(')')
      }
    }
  }

  if @edges.final_mark is some(mark) { text.add(mark.text(marks)) }
  if @edges.hyphen_after and (@edges.final_mark is none or marks.syllable_break == '.') {
    text.push('-')
  }

  text
}

// This counts parentheses too, as a letter's `printed_at` does.
pub fn Piece.char_count(self) -> Int {
  match self {
    :fixed(_) => 1
    :optional(signs) => signs.size + 2
  }
}

fn Sign.char(self, marks: Marks) -> Char {
  match self {
    :letter(c, _, _) => c
    :syllable_break => marks.syllable_break
    :primary_mark => marks.primary
    :secondary_mark => marks.secondary
  }
}
