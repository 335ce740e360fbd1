// Clips a complete form to the shortest piece that expands back to it.
import unicode
import ./cut { Cut, is_at_marks, is_run_of_syllables }
import ./expansion { FullForm, expand }
import ./flag { Flag }
import ./form { Form, Piece }
import ./pronunciation
import ./symbols { Symbols }

// Returns `text` itself if it's already a fragment, or if no shorter piece of it can be placed.
pub fn clip(full: FullForm, text: Str, symbols: Symbols) -> Text {
  claim if succeeds { expand(full, result, symbols) == expand(full, text, symbols) }

  // It refuses just what `expand` does, for the same reason, and a copy of the whole full form.
  claim if expand(full, text, symbols) fails reason { fails flag and flag == reason }
  claim if expand(full, text, symbols) returns spellings {
    if spellings == full.spellings(symbols) { fails :repeats_full_form } else { succeeds }
  }

  // What's printed is a run of whole syllables, unless the text is left as it was.
  claim if succeeds and result != text {
    pieces = Form.read(text, symbols.marks).pieces
    readings = pronunciation.of_form(Form.read(text, symbols.marks), symbols)
    any chosen in cut.all(pieces, readings) {
      is_run_of_syllables(pieces, readings, chosen) and result == printed(chosen, pieces, symbols)
    }
  }

  // No run that's shorter than what's printed would have expanded back.
  claim if succeeds and not Form.read(text, symbols.marks).is_fragment() {
    pieces = Form.read(text, symbols.marks).pieces
    readings = pronunciation.of_form(Form.read(text, symbols.marks), symbols)
    every other: Cut {
      if is_run_of_syllables(pieces, readings, other)
          and printed(other, pieces, symbols) returns piece
          and expands_to(full, piece, expand(full, text, symbols), symbols) returns true
          and width(other, pieces, symbols) returns other_width {
        other_width >= unicode.grapheme_count(result)
          or (result == text and other_width >= width(whole(pieces), pieces, symbols))
      }
    }
  }

  intended = expand(full, text, symbols)
  if intended == full.spellings(symbols) { fail Flag.repeats_full_form }

  form = Form.read(text, symbols.marks)
  if form.is_fragment() { return text }
  cuts = cut.all(form.pieces, pronunciation.of_form(form, symbols))
  shortest = shortest_cut(full, form.pieces, cuts, intended, symbols) else return text
  printed(shortest, form.pieces, symbols)
}

// Of two cuts that are equally short, this returns the earlier.
fn shortest_cut(
  full: FullForm,
  pieces: [Piece],
  cuts: [Cut],
  intended: [Text],
  symbols: Symbols,
) -> Cut? {
  proved require every given in cuts { is_at_marks(pieces, given) }
  claim if result is some(chosen) { cuts.has(chosen) }
  claim if result is some(chosen) {
    expands_to(full, printed(chosen, pieces, symbols), intended, symbols)
  }

  claim every other in cuts {
    if printed(other, pieces, symbols) returns piece
        and expands_to(full, piece, intended, symbols) returns true
        and width(other, pieces, symbols) returns other_width {
      other_width >= width(result else whole(pieces), pieces, symbols)
    }
  }

  // Every piece that gave just these would be flagged, so there's no need to try them all.
  if full.has_all(intended, symbols) { return none }

  // With the shortest first, few have to be expanded.
  var candidates = copy cuts
  candidates.sort_by_int(candidate => width(candidate, pieces, symbols))

  var shortest: Cut? = none, least_width = width(whole(pieces), pieces, symbols)
  for at, candidate in candidates {
    invariant least_width == width(shortest else whole(pieces), pieces, symbols)
    invariant every other in candidates[..at] {
      if width(other, pieces, symbols) < least_width {
        not expands_to(full, printed(other, pieces, symbols), intended, symbols)
      }
    }

    candidate_width = width(candidate, pieces, symbols)
    if candidate_width >= least_width { break }

    // The printed text is read back, so what's checked is just what a reader will see.
    if expands_to(full, printed(candidate, pieces, symbols), intended, symbols) {
      shortest = candidate
      least_width = candidate_width
    }
  }

  shortest
}

// A piece that would be flagged is one that a reader can't place.
fn expands_to(full: FullForm, text: Str, intended: [Text], symbols: Symbols) -> Bool {
  claim if result and (text.starts_with("-") or text.ends_with("-")) {
    not full.has_all(intended, symbols)
  }

  expanded = expand(full, text, symbols) catch _ { return false }
  expanded == intended
}

fn whole(pieces: [Piece]) -> Cut { Cut { start: 0, end: pieces.size } }

fn printed(chosen: Cut, pieces: [Piece], symbols: Symbols) -> Text {
  claim if chosen != whole(pieces) { result.starts_with("-") or result.ends_with("-") }

  chosen.apply(pieces).text(symbols.marks)
}

// Hyphens take up space in print, but diacritics don't.
fn width(chosen: Cut, pieces: [Piece], symbols: Symbols) -> Int {
  unicode.grapheme_count(printed(chosen, pieces, symbols))
}
