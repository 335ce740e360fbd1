// The reasons for handing a form to an editor.

pub type Flag = no_sounds | bad_parentheses | stray_break

pub fn Flag.message(self) -> Text {
  match self {
    :no_sounds => "has no sounds, or only optional ones"
    :bad_parentheses => "has parentheses that are empty, nested or unmatched"
    :stray_break => "has a syllable break that isn't between two syllables"
  }
}
