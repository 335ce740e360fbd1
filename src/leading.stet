// Rewrites an entry's forms when an alternative takes the place of its first one.
import ./clipping { clip, will_do }
import ./expansion { FullForm, expand }
import ./flag { Flag }
import ./form { Form }
import ./pattern { Pattern }
import ./symbols { Symbols }

// Returns `text` as it has to be written to take the place of `former`.
pub fn as_first(former: FullForm, text: Str, symbols: Symbols) -> Text {
  intended = expand(former, text, symbols)
  if intended == former.spellings(symbols) { fail Flag.repeats_full_form }
  if not is_fragment(text, symbols) { return text }
  if intended.size > 1 { fail Flag.cannot_lead }
  check_reads_back(former, intended[0], symbols)
  intended[0]
}

// Returns the alternatives that say after `full` what `text` said after `former`.
pub fn reclip(
  former: FullForm,
  full: FullForm,
  text: Str,
  symbols: Symbols,
  show_stress: Bool,
) -> List<Text> {
  if not is_fragment(text, symbols) { return [clip(full, text, symbols, show_stress)] }
  intended = expand(former, text, symbols)
  own = full.spellings(symbols)
  if intended == own { fail Flag.repeats_full_form }

  // Parentheses are never added, so this is the only way for several to stay one alternative.
  if intended.size > 1 and will_do(full, text, intended, symbols, show_stress) { return [text] }

  var pieces = List<Text>()
  for spelling in intended {
    if own == [spelling] { continue }
    check_reads_back(full, spelling, symbols)
    pieces.push(clip(full, spelling, symbols, show_stress))
  }

  pieces
}

fn is_fragment(text: Str, symbols: Symbols) -> Bool {
  Pattern.read(text, symbols.marks) is not none or Form.read(text, symbols.marks).is_fragment()
}

// Spelling and reading aren't proved, and a slip in either would change a pronunciation unseen.
fn check_reads_back(full: FullForm, spelling: Str, symbols: Symbols) {
  reread = expand(full, spelling, symbols) catch _ { panic("what expand writes can be read") }
  if reread != [spelling] { panic("what expand writes reads as itself") }
}
