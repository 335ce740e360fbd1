// Rewrites an entry's forms when an alternative takes the place of its first one.
import ./clipping { clip, will_do }
import ./expansion { FullForm, expand }
import ./flag { Flag }
import ./kind { Kind, is_meant_as_fragment }
import ./symbols { Symbols }

// Returns `text` as it has to be written to take the place of `former`.
pub fn as_first(former: FullForm, text: Str, symbols: Symbols) -> Text {
  // It's refused for `clip`'s own reasons first, and then only as a fragment that gives several.
  claim if expand(former, text, symbols) fails reason { fails flag and flag == reason }
  claim if expand(former, text, symbols) returns spellings {
    if spellings == former.spellings(symbols) {
      fails :repeats_full_form
    } else if Kind.of_alternative(text, symbols.marks) is :complete(_) {
      succeeds and result == text
    } else if spellings.size == 1 {
      succeeds and result == spellings[0]
    } else {
      fails :cannot_lead
    }
  }

  claim if succeeds {
    expand(former, result, symbols) == expand(former, text, symbols)
  }

  intended = expand(former, text, symbols)
  if intended == former.spellings(symbols) { fail Flag.repeats_full_form }
  if Kind.of_alternative(text, symbols.marks) is :complete(_) { return text }
  if intended.size > 1 { fail Flag.cannot_lead }
  check_reads_back(former, intended[0], symbols)
  intended[0]
}

// An editor mends such a fragment against the form that it follows, so `former` has to stay first.
pub fn is_flagged_fragment(former: FullForm, text: Str, symbols: Symbols) -> Bool {
  claim result
    == (is_meant_as_fragment(text, symbols.marks) and expand(former, text, symbols) fails _)

  if not is_meant_as_fragment(text, symbols.marks) { return false }
  _ = expand(former, text, symbols) catch _ { return true }
  false
}

// A form as it's printed, and the pronunciations that it gives after the new first form.
pub data Alternative { text: Text, spellings: List<Text> }

// Returns the alternatives that say after `full` what `text` said after `former`.
pub fn reclip(
  former: FullForm,
  full: FullForm,
  text: Str,
  symbols: Symbols,
  show_stress: Bool,
) -> List<Alternative> {
  // No pronunciation is made up, and none is lost.
  claim if succeeds {
    keep_pronunciations(full, result, expand(former, text, symbols), symbols)
  }

  // It refuses just what `expand` did, for the same reason, and a copy of the new first form.
  claim if expand(former, text, symbols) fails reason { fails flag and flag == reason }
  claim if expand(former, text, symbols) returns spellings {
    if spellings == full.spellings(symbols) { fails :repeats_full_form } else { succeeds }
  }

  intended = expand(former, text, symbols)
  if Kind.of_alternative(text, symbols.marks) is :complete(_) {
    clipped = clip(full, text, symbols, show_stress)
    return [Alternative { text: clipped, spellings: intended }]
  }

  if intended == full.spellings(symbols) { fail Flag.repeats_full_form }

  // Parentheses are never added, so this is the only way for several to stay one alternative.
  if intended.size > 1 and will_do(full, text, intended, symbols, show_stress) {
    return [Alternative { text, spellings: intended }]
  }

  clip_each(full, intended, symbols, show_stress)
}

// Makes an alternative of each pronunciation, unless it's the same as `full`.
fn clip_each(
  full: FullForm,
  spellings: [Text],
  symbols: Symbols,
  show_stress: Bool,
) -> List<Alternative> {
  claim succeeds and keep_pronunciations(full, result, spellings, symbols)

  own = full.spellings(symbols)
  var pieces = List<Alternative>()
  for spelling in spellings {
    if own == [spelling] { continue }
    check_reads_back(full, spelling, symbols)
    text = clip(full, spelling, symbols, show_stress)
    pieces.push(Alternative { text, spellings: [spelling] })
  }

  pieces
}

// Together the pieces give the intended pronunciations, apart from one that's the same as `full`.
spec fn keep_pronunciations(
  full: FullForm,
  pieces: [Alternative],
  intended: [Text],
  symbols: Symbols,
) -> Bool {
  (every piece in pieces {
    expands_to(full, piece.text, piece.spellings, symbols)
      and every spelling in piece.spellings { intended.has(spelling) }
  })
    and every spelling in intended {
      full.spellings(symbols) == [spelling] or any piece in pieces { piece.spellings.has(spelling) }
    }
}

pub spec fn expands_to(full: FullForm, text: Str, spellings: [Text], symbols: Symbols) -> Bool {
  expand(full, text, symbols) returns given and given == spellings
}

// Spelling and reading aren't proved, and a slip in either would change a pronunciation unseen.
fn check_reads_back(full: FullForm, spelling: Str, symbols: Symbols) {
  claim expand(full, spelling, symbols) == [spelling]

  reread = expand(full, spelling, symbols) catch _ { panic("what expand writes can be read") }
  if reread != [spelling] { panic("what expand writes reads as itself") }
}
