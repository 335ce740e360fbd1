// The reasons for handing a form to an editor.

pub type Flag =
  | no_sounds
  | bad_parentheses
  | too_many_readings
  | stray_break
  | stray_stress
  | unknown_symbol(Text)
  | no_vowel(syllable: Text)
  | several_vowels(syllable: Text)
  | misread_when_joined(syllable: Text)
  | first_is_fragment
  | no_room
  | ambiguous(first_place: Text, second_place: Text)
  | unclear_stress
  | no_primary
  | bad_pattern
  | wrong_count(syllables: Size)
  | stress_without_vowel
  | stresses_merge
  | repeats_full_form
  | part_of_syllable
  | stray_hyphen
  | cannot_lead
  | too_slow
  | too_large

pub fn Flag.message(self) -> Text {
  match self {
    :no_sounds => "has no sounds, or only optional ones"
    :bad_parentheses => "has parentheses that are empty, nested or unmatched"
    :too_many_readings => "has too many optional parts to list every way of saying it"
    :stray_break => "has a syllable break that isn't between two syllables"
    :stray_stress => "has a stress mark that doesn't start a syllable"
    :unknown_symbol(symbol) => "has \"{symbol}\" ({code_points(symbol)}), which isn't in the table"
    :no_vowel(syllable) => "has \"{syllable}\", which isn't a whole syllable"
    :several_vowels(syllable) => "needs a syllable break between the vowels of \"{syllable}\""
    :misread_when_joined(syllable) =>
      "has sounds that would read as other symbols once they're joined in \"{syllable}\""
    :first_is_fragment => "comes first, so it has to be a full form"
    :no_room => "has no place, as the full form has too few syllables for its hyphens"
    :ambiguous(first, second) => "fits two places equally well: {first} and {second}"
    :unclear_stress => "replaces the primary stress, and doesn't show where it goes"
    :no_primary => "leaves the word with no primary stress"
    :bad_pattern =>
      "isn't a stress pattern, which has only hyphens, each with one stress mark before it at most"
    :wrong_count(count) => "needs as many hyphens as syllables, and the first form has {count.with_noun("syllable", "syllables")}"
    :stress_without_vowel => "stresses a syllable that can be left out, or said with no vowel"
    :stresses_merge => "stresses two syllables that can be said as one"
    :repeats_full_form => "only repeats the full form"
    :part_of_syllable =>
      "has no vowel, and is too little to replace a whole syllable where it fits best"
    :stray_hyphen => "fits better with no hyphen in front, where the word's first vowel is left out"
    :cannot_lead => "gives several pronunciations, so it has to be written in full to lead"
    :too_slow => "starts an entry that takes too much time"
    :too_large => "starts an entry that takes too much memory"
  }
}

// Many phonetic letters look like others, as ɡ and g do.
fn code_points(text: Str) -> Text {
  text.char_list().map(c => "U+{Int(c).hex(4).upper_ascii()}").join(" ")
}
