// Turns a printed form into the complete pronunciations that it stands for.
import ./flag { Flag }
import ./form { Form }
import ./pronunciation { Pronunciation, spell }
import ./sites
import ./splice { splice }
import ./symbols { Symbols }

// An entry's first form, which its fragments refer to.
pub type FullForm { readings: List<Pronunciation> }

pub fn FullForm.read(text: Str, symbols: Symbols) -> FullForm {
  form = Form.read(text, symbols.marks)
  if form.is_fragment() { fail Flag.first_is_fragment }
  FullForm { readings: pronunciation.of_form(form, symbols) }
}

pub fn FullForm.spellings(self, symbols: Symbols) -> List<Text> { spell_all(@readings, symbols) }

// `text` may be a fragment or a complete form.
pub fn expand(full: FullForm, text: Str, symbols: Symbols) -> List<Text> {
  form = Form.read(text, symbols.marks)
  readings = pronunciation.of_form(form, symbols)
  if not form.is_fragment() { return spell_all(readings, symbols) }

  // A fragment is placed as it's printed, with its optional parts in, so they all share one place.
  var expanded = List<Pronunciation>()
  for site in sites.find(full.readings, readings[0], form.hyphens, symbols) {
    for fragment in readings {
      expanded.push(splice(full.readings[site.reading], site.place, fragment))
    }
  }

  if expanded.any(syllables => syllables.is_empty()) { fail Flag.no_sounds }
  spell_all(expanded, symbols)
}

// The order is fixed, longest first, so the same pronunciations always make the same list.
fn spell_all(pronunciations: [Pronunciation], symbols: Symbols) -> List<Text> {
  var spellings = pronunciations.map(syllables => spell(syllables, symbols))
  spellings.sort_by(spelling => (-spelling.char_count(), spelling[..]))
  spellings.dedup()
  spellings
}
