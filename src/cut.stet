// The ways to cut a run of whole syllables out of a complete form.
import ./form { Form, Edges, Piece, Sign }
import ./pronunciation { Pronunciation }

// The pieces `start..end` of a form.
pub data Cut { start: Size, end: Size }

// Returns the cuts from left to right. `readings` are those of the form that `pieces` make.
pub fn all(pieces: [Piece], readings: [Pronunciation]) -> List<Cut> {
  claim every cut in result { is_at_marks(pieces, cut) }
  claim every cut: Cut {
    result.has(cut) == is_run_of_syllables(pieces, readings, cut)
  }

  // Consonants that lose their vowel take a syllable across a break or a stress mark.
  is_inside = List.filled_by(pieces.size + 1, at => is_inside_syllable(pieces[..at], readings))
  between_stretches(pieces).filter(cut => not is_inside[cut.start] and not is_inside[cut.end])
}

fn is_inside_syllable(before: [Piece], readings: [Pronunciation]) -> Bool {
  at = before.sum(piece => piece.char_count())
  readings.any(reading => reading.any(syllable => syllable.first_at < at <= syllable.last_at))
}

fn between_stretches(pieces: [Piece]) -> List<Cut> {
  claim every cut in result { is_at_marks(pieces, cut) }
  claim every cut: Cut { result.has(cut) == is_run_of_stretches(pieces, cut) }

  var starts = List<Size>(), ends = List<Size>()
  for at, piece in pieces {
    invariant every start: Size {
      starts.has(start)
        == (start < at
          and pieces[start] is not :fixed(:syllable_break)
          and not splits_stretch(pieces, start))
    }

    invariant every end: Size {
      ends.has(end)
        == (0 < end <= at
          and pieces[end - 1] is not :fixed(:syllable_break)
          and not splits_stretch(pieces, end))
    }

    if piece is :fixed(:syllable_break) { continue }  // A hyphen takes the place of this break.
    if is_boundary(pieces, at) { starts.push(at) }
    if is_boundary(pieces, at + 1) { ends.push(at + 1) }
  }

  var cuts = List<Cut>()
  for done, start in starts {
    for tried, end in ends {
      invariant every cut: Cut {
        cuts.has(cut)
          == (cut.start < cut.end
            and ((starts[..done].has(cut.start) and ends.has(cut.end))
              or (cut.start == start and ends[..tried].has(cut.end))))
      }

      if start < end { cuts.push(Cut { start, end }) }
    }
  }

  cuts
}

// Each end of the cut is at an end of the form, beside a printed break or before a stress mark.
pub spec fn is_at_marks(pieces: [Piece], cut: Cut) -> Bool {
  cut.start < cut.end <= pieces.size
    and is_at_mark(pieces, cut.start)
    and is_at_mark(pieces, cut.end)
}

spec fn is_at_mark(pieces: [Piece], at: Int) -> Bool {
  if at <= 0 or at >= pieces.size { return true }
  follows_break = match pieces[at - 1] {
    :fixed(sign) => sign is :syllable_break
    :optional(signs) => signs.size > 0 and signs[signs.size - 1] is :syllable_break
  }

  precedes_mark = match pieces[at] {
    :fixed(sign) => sign is :syllable_break | :primary_mark | :secondary_mark
    :optional(signs) => signs is [:syllable_break | :primary_mark | :secondary_mark, ..]
  }

  follows_break or precedes_mark
}

// The cut splits no syllable in any reading, not even one that was joined from several stretches.
pub spec fn is_run_of_syllables(pieces: [Piece], readings: [Pronunciation], cut: Cut) -> Bool {
  is_run_of_stretches(pieces, cut)
    and not parts_letters(pieces[..cut.start], readings)
    and not parts_letters(pieces[..cut.end], readings)
}

// Some syllable has its first letter in `before`, and its last letter after that.
spec fn parts_letters(before: [Piece], readings: [Pronunciation]) -> Bool {
  size = before.sum(piece => piece.char_count())
  any reading in readings {
    any syllable in reading { syllable.first_at < size and syllable.last_at >= size }
  }
}

// The cut splits no stretch, whichever optional parts are said. A hyphen takes the place of the
// break on each side, so the cut doesn't include that.
spec fn is_run_of_stretches(pieces: [Piece], cut: Cut) -> Bool {
  cut.start < cut.end <= pieces.size
    and not splits_stretch(pieces, cut.start)
    and not splits_stretch(pieces, cut.end)
    and pieces[cut.start] is not :fixed(:syllable_break)
    and pieces[cut.end - 1] is not :fixed(:syllable_break)
}

// In some reading, a letter comes just after `at`, and something other than a break just before.
spec fn splits_stretch(pieces: [Piece], at: Int) -> Bool {
  0 <= at <= pieces.size and can_end_unbroken(pieces[..at]) and can_start_with_letter(pieces[at..])
}

spec fn can_end_unbroken(pieces: [Piece]) -> Bool {
  any at, piece in pieces {
    signs_of(piece).last() != :syllable_break
      and every later in pieces[at + 1..] { can_vanish(later) }
  }
}

spec fn can_start_with_letter(pieces: [Piece]) -> Bool {
  any at, piece in pieces {
    signs_of(piece).first() is none | some(:letter(_, _, _))
      and every earlier in pieces[..at] { can_vanish(earlier) }
  }
}

spec fn signs_of(piece: Piece) -> [Sign] {
  match piece {
    :fixed(sign) => [sign]
    :optional(signs) => signs
  }
}

// An optional stress mark leaves a break behind it.
spec fn can_vanish(piece: Piece) -> Bool {
  piece is :optional(signs) and signs is not [:primary_mark | :secondary_mark]
}

// A boundary has to be one whichever optional parts are said.
fn is_boundary(pieces: [Piece], at: Size) -> Bool {
  claim if result { is_at_mark(pieces, at) }
  claim result == not splits_stretch(pieces, at)

  always_ends_syllable(pieces[..at]) or always_starts_syllable(pieces[at..])
}

fn always_ends_syllable(pieces: [Piece]) -> Bool {
  claim result == not can_end_unbroken(pieces)

  for piece in reverse pieces {
    match piece {
      :fixed(sign) => return sign is :syllable_break
      :optional(signs) => if signs.last() is not some(:syllable_break) { return false }
    }
  }

  true
}

fn always_starts_syllable(pieces: [Piece]) -> Bool {
  claim result == not can_start_with_letter(pieces)

  for piece in pieces {
    match piece {
      :fixed(sign) => return sign is not :letter(_, _, _)
      :optional([:primary_mark | :secondary_mark]) => return true
      :optional([:syllable_break | :primary_mark | :secondary_mark, ..]) => {}
      :optional(_) => return false
    }
  }

  true
}

pub fn Cut.apply(self, pieces: [Piece]) -> Form {
  edges = Edges { hyphen_before: @start > 0, hyphen_after: @end < pieces.size }
  Form { edges, pieces: pieces[@start..@end] }
}

// Returns the cut with the stress mark that follows it, and any break between them.
pub fn Cut.with_next_mark(self, pieces: [Piece]) -> Cut? {
  claim every marked: Cut { (result == marked) == adds_next_mark(pieces, self, marked) }

  at = if pieces.get(@end) is some(:fixed(:syllable_break)) { @end + 1 } else { @end }
  if pieces.get(at)?.as_mark() is none { none } else { Cut { ..self, end: at + 1 } }
}

pub spec fn adds_next_mark(pieces: [Piece], run: Cut, marked: Cut) -> Bool {
  marked.start == run.start
    and run.end < marked.end <= pieces.size
    and signs_of(pieces[marked.end - 1]) is [:primary_mark | :secondary_mark]
    and (marked.end == run.end + 1
      or (marked.end == run.end + 2 and pieces[run.end] is :fixed(:syllable_break)))
}
