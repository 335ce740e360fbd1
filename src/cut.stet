// The ways to cut a run of whole syllables out of a complete form.
import ./form { Form, Hyphens, Piece }

// The pieces `start..end` of a form.
pub data Cut { start: Size, end: Size }

// Returns the cuts from left to right.
pub fn all(pieces: [Piece]) -> List<Cut> {
  claim every cut in result { is_at_marks(pieces, cut) }

  var starts = List<Size>(), ends = List<Size>()
  for at, piece in pieces {
    invariant every start in starts { is_at_mark(pieces, start) }
    invariant every end in ends { end <= pieces.size and is_at_mark(pieces, end) }

    if piece is :fixed(:syllable_break) { continue }  // A hyphen takes the place of this break.
    if is_boundary(pieces, at) { starts.push(at) }
    if is_boundary(pieces, at + 1) { ends.push(at + 1) }
  }

  var cuts = List<Cut>()
  for start in starts {
    for end in ends {
      if start < end { cuts.push(Cut { start, end }) }
    }
  }

  cuts
}

// Each end of the cut is at an end of the form, beside a printed break or before a stress mark.
pub spec fn is_at_marks(pieces: [Piece], cut: Cut) -> Bool {
  cut.start < cut.end <= pieces.size
    and is_at_mark(pieces, cut.start)
    and is_at_mark(pieces, cut.end)
}

spec fn is_at_mark(pieces: [Piece], at: Int) -> Bool {
  if at <= 0 or at >= pieces.size { return true }
  follows_break = match pieces[at - 1] {
    :fixed(sign) => sign is :syllable_break
    :optional(signs) => signs.size > 0 and signs[signs.size - 1] is :syllable_break
  }

  precedes_mark = match pieces[at] {
    :fixed(sign) => sign is :syllable_break | :primary_mark | :secondary_mark
    :optional(signs) => signs is [:syllable_break | :primary_mark | :secondary_mark, ..]
  }

  follows_break or precedes_mark
}

// A boundary has to be one whichever optional parts are said.
fn is_boundary(pieces: [Piece], at: Size) -> Bool {
  claim if result { is_at_mark(pieces, at) }

  always_ends_syllable(pieces[..at]) or always_starts_syllable(pieces[at..])
}

fn always_ends_syllable(pieces: [Piece]) -> Bool {
  for piece in reverse pieces {
    match piece {
      :fixed(sign) => return sign is :syllable_break
      :optional(signs) => if signs.last() is not some(:syllable_break) { return false }
    }
  }

  true
}

fn always_starts_syllable(pieces: [Piece]) -> Bool {
  for piece in pieces {
    match piece {
      :fixed(sign) => return sign is not :letter(_, _, _)
      :optional([:primary_mark | :secondary_mark]) => return true
      :optional([:syllable_break | :primary_mark | :secondary_mark, ..]) => {}
      :optional(_) => return false
    }
  }

  true
}

pub fn Cut.apply(self, pieces: [Piece]) -> Form {
  hyphens = Hyphens { before: @start > 0, after: @end < pieces.size }
  Form { hyphens, pieces: pieces[@start..@end] }
}
