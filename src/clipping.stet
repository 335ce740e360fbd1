// Clips a complete form to the shortest piece that expands back to it.
import unicode
import ./cut { Cut, is_run_of_syllables }
import ./expansion { FullForm, expand, expand_kind, shows_stress }
import ./flag { Flag }
import ./form { Piece }
import ./kind { Kind }
import ./pattern { Pattern }
import ./pronunciation { Pronunciation }
import ./symbols { Symbols }

// A way to print a complete form. The cut of a marked run ends with its final mark.
type Candidate = run(Cut) | marked_run(Cut) | pattern(Pattern)

// Returns `text` itself if it's already a fragment, or if no shorter piece of it can be placed.
pub fn clip(full: FullForm, text: Str, symbols: Symbols, show_stress: Bool = false) -> Text {
  claim if succeeds { expand(full, result, symbols) == expand(full, text, symbols) }
  claim if succeeds
      and show_stress
      and result != text
      and shows_stress(full, result, symbols) returns is_shown {
    is_shown
  }

  // It refuses just what `expand` does, for the same reason, and a copy of the whole full form.
  claim if expand(full, text, symbols) fails reason { fails flag and flag == reason }
  claim if expand(full, text, symbols) returns spellings {
    if spellings == full.spellings(symbols) { fails :repeats_full_form } else { succeeds }
  }

  // Only a complete form is changed, and what's printed for it splits no syllable.
  claim if succeeds and result != text {
    Kind.of_alternative(text, symbols.marks) is :complete(complete)
      and pronunciation.of_form(complete, symbols) returns readings
      and any chosen in candidates_for(complete.pieces, readings, show_stress) {
        is_candidate(chosen, complete.pieces, readings, show_stress)
          and result == printed(chosen, complete.pieces, symbols)
      }
  }

  // No candidate that's shorter than what's printed would have done.
  claim if succeeds and Kind.of_alternative(text, symbols.marks) is :complete(complete) {
    pieces = complete.pieces
    readings = pronunciation.of_form(complete, symbols)
    every other: Candidate {
      if is_candidate(other, pieces, readings, show_stress)
          and printed(other, pieces, symbols) returns piece
          and will_do(full, piece, expand(full, text, symbols), symbols, show_stress) returns true
          and width(other, pieces, symbols) returns other_width {
        other_width >= unicode.grapheme_count(result)
          or (result == text and other_width >= width(whole(pieces), pieces, symbols))
      }
    }
  }

  kind = Kind.of_alternative(text, symbols.marks)
  intended = expand_kind(full, kind, symbols)
  if intended == full.spellings(symbols) { fail Flag.repeats_full_form }

  :complete(form) = kind else return text
  candidates = candidates_for(form.pieces, pronunciation.of_form(form, symbols), show_stress)
  shortest =
    shortest_of(full, form.pieces, candidates, intended, symbols, show_stress) else return text
  printed(shortest, form.pieces, symbols)
}

// Returns them in the order that settles a tie.
fn candidates_for(
  pieces: [Piece],
  readings: [Pronunciation],
  show_stress: Bool,
) -> List<Candidate> {
  claim every candidate: Candidate {
    result.has(candidate) == is_candidate(candidate, pieces, readings, show_stress)
  }

  cuts = cut.all(pieces, readings)
  runs = cuts.map(run => Candidate.run(run))
  if not show_stress { return runs }
  marked_runs =
    cuts.filter_map(run => run.with_next_mark(pieces)).map(marked => Candidate.marked_run(marked))
  runs + marked_runs + [Candidate.pattern(Pattern.of(readings[0]))]
}

spec fn is_candidate(
  candidate: Candidate,
  pieces: [Piece],
  readings: [Pronunciation],
  show_stress: Bool,
) -> Bool {
  match candidate {
    :run(run) => is_run_of_syllables(pieces, readings, run)
    :marked_run(marked) => show_stress and any run: Cut {
      is_run_of_syllables(pieces, readings, run) and cut.adds_next_mark(pieces, run, marked)
    }
    :pattern(pattern) => show_stress
      and readings.size > 0
      and pattern.stresses == readings[0].map(syllable => syllable.stress)
  }
}

// Of two candidates that are equally short, this returns the earlier.
fn shortest_of(
  full: FullForm,
  pieces: [Piece],
  candidates: [Candidate],
  intended: [Text],
  symbols: Symbols,
  show_stress: Bool,
) -> Candidate? {
  proved require show_stress or every given in candidates { given is :run(_) }
  claim if result is some(chosen) { candidates.has(chosen) }
  claim if result is some(chosen) {
    will_do(full, printed(chosen, pieces, symbols), intended, symbols, show_stress)
  }

  claim every other in candidates {
    if printed(other, pieces, symbols) returns piece
        and will_do(full, piece, intended, symbols, show_stress) returns true
        and width(other, pieces, symbols) returns other_width {
      other_width >= width(result else whole(pieces), pieces, symbols)
    }
  }

  // Every piece that gave just these would be flagged, so there's no need to try them all.
  if full.has_all(intended, symbols) { return none }

  // With the shortest first, few have to be expanded.
  var sorted = copy candidates
  sorted.sort_by_int(candidate => width(candidate, pieces, symbols))

  var shortest: Candidate? = none, least_width = width(whole(pieces), pieces, symbols)
  for at, candidate in sorted {
    invariant least_width == width(shortest else whole(pieces), pieces, symbols)
    invariant every other in sorted[..at] {
      if width(other, pieces, symbols) < least_width {
        not will_do(full, printed(other, pieces, symbols), intended, symbols, show_stress)
      }
    }

    candidate_width = width(candidate, pieces, symbols)
    if candidate_width >= least_width { break }

    // The printed text is read back, so what's checked is just what a reader will see.
    if will_do(full, printed(candidate, pieces, symbols), intended, symbols, show_stress) {
      shortest = candidate
      least_width = candidate_width
    }
  }

  shortest
}

// A piece has to expand back, and one that would be flagged is one that a reader can't place.
pub fn will_do(
  full: FullForm,
  text: Str,
  intended: [Text],
  symbols: Symbols,
  show_stress: Bool,
) -> Bool {
  claim if result { expand(full, text, symbols) == intended }
  claim if result and show_stress and shows_stress(full, text, symbols) returns is_shown {
    is_shown
  }

  claim if result and (show_stress or text.starts_with("-") or text.ends_with("-")) {
    not full.has_all(intended, symbols)
  }

  expanded = expand(full, text, symbols) catch _ { return false }
  if expanded != intended { return false }
  not show_stress
    or (shows_stress(full, text, symbols) catch _ { panic("it has just been expanded") })
}

fn whole(pieces: [Piece]) -> Candidate { :run(Cut { start: 0, end: pieces.size }) }

fn printed(chosen: Candidate, pieces: [Piece], symbols: Symbols) -> Text {
  claim if chosen is :run(_) and chosen != whole(pieces) {
    result.starts_with("-") or result.ends_with("-")
  }

  match chosen {
    :run(run) => run.apply(pieces).text(symbols.marks)
    :marked_run(marked) => marked.apply(pieces).with_mark_apart().text(symbols.marks)
    :pattern(pattern) => pattern.text(symbols.marks)
  }
}

// Hyphens take up space in print, but diacritics don't.
fn width(chosen: Candidate, pieces: [Piece], symbols: Symbols) -> Int {
  unicode.grapheme_count(printed(chosen, pieces, symbols))
}
