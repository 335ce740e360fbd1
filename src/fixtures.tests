// Tables and helpers that the other tests share.
import ./entry { Outcome }
import ./expansion { FullForm, expand }
import ./form { Form }
import ./pronunciation { Pronunciation }
import ./symbols { Symbols }

pub const ipa_file: [u8] = embed "../tables/ipa.txt"
pub const respelling_file: [u8] = embed "../tables/respelling.txt"

pub fn ipa() -> Symbols { Symbols.read(ipa_file.utf8_lossy()) }

pub fn respelling() -> Symbols { Symbols.read(respelling_file.utf8_lossy()) }

pub fn syllables_of(text: Str, symbols: Symbols) -> Pronunciation {
  pronunciation.of_form(Form.read(text, symbols.marks), symbols)[0]
}

pub fn expanded(full: Str, text: Str, symbols: Symbols = ipa()) -> Text {
  expand(FullForm.read(full, symbols), text, symbols).join(", ")
}

pub fn unflagged(line: Str) -> Outcome { Outcome { line, flagged: [] } }
