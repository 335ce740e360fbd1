import ./fixtures { ipa }

test "a headword is kept, and each pronunciation is listed once" {
  expect expand("either\tadj., pron.\t ˈaɪ.ðə ,ˈiː-, ˈiː.ðə(r)", ipa())
    == Outcome { line: "either\tadj., pron.\tˈaɪ.ðə, ˈiː.ðə, ˈiː.ðər", flagged: [] }
}

test "every fragment refers to the first form" {
  expect expand("ˈɡær.ɑːʒ, ɡəˈrɑːʒ, -ɪdʒ", ipa()).line == "ˈɡær.ɑːʒ, ɡəˈrɑːʒ, ˈɡær.ɪdʒ"
}

test "a blank line is kept, but a headword needs a pronunciation" {
  line = each("", " ", "\t")
  expect expand(line, ipa()) == Outcome { line, flagged: [] }
  expect clip(line, ipa()) == Outcome { line, flagged: [] }
  expect expand("either\t", ipa()).flagged == [Flagged { form: "", flag: :no_sounds }]
}

test "a flagged form stays in its place, and the others are still expanded" {
  outcome = expand("ˈaɪ.ðə, -ðɪ-, , ˈiː-", ipa())
  expect outcome.line == "ˈaɪ.ðə, [? -ðɪ-], [? ], ˈiː.ðə"
  expect outcome.flagged.map(flagged => flagged.flag) == [:no_room, :no_sounds]
}

test "if the first form is flagged, the whole entry is queried" {
  outcome = expand("ˈiː-, ˈaɪ.ðə", ipa())
  expect outcome.line == "[? ˈiː-], [? ˈaɪ.ðə]"
  expect outcome.flagged == [Flagged { form: "ˈiː-", flag: :first_is_fragment }]
  expect clip("ˈiː-, ˈaɪ.ðə", ipa()) == outcome
}

test "so is an entry that's given up on" {
  expect give_up("either\tˈaɪ.ðə,ˈiː-", :too_slow) == Outcome {
    line: "either\t[? ˈaɪ.ðə], [? ˈiː-]",
    flagged: [Flagged { form: "ˈaɪ.ðə", flag: :too_slow }],
  }

  expect give_up(" ", :too_large) == Outcome { line: " ", flagged: [] }
}

test "clipping keeps the first form as it's written, and goes on after a flag" {
  outcome = clip("whether\tˈ(h)weð.ə, ˈweðə, ˈ(h)weð.ɚ", ipa())
  expect outcome.line == "whether\tˈ(h)weð.ə, [? ˈweðə], -ɚ"
  expect outcome.flagged == [Flagged { form: "ˈweðə", flag: :several_vowels("weðə") }]
}

test "the editor is told what's wrong with a form" {
  cases: List<(Text, Text)> = [
    ("(ə)", "has no sounds, or only optional ones"),
    ("(li", "has parentheses that are empty, nested or unmatched"),
    ("(ˈ)".repeat(60) + "li", "has too many optional parts to list every way of saying it"),
    ("li.", "has a syllable break that isn't between two syllables"),
    ("liˈ", "has a stress mark that doesn't start a syllable"),
    ("-z", "has \"z\", which isn't a whole syllable"),
    ("-əli", "needs a syllable break between the vowels of \"əli\""),
    ("-li-", "has no place, as the full form has too few syllables for its hyphens"),
    ("ˌpliːz-", "replaces the primary stress, and doesn't show where it goes"),
    ("ˈpliːs.mən", "only repeats the full form"),
  ]
  for (form, message) in cases {
    flagged = clip("ˈpliːs.mən, {form}", ipa()).flagged
    expect flagged.map(one => (one.form, one.flag.message())) == [(form, message)]
  }
}
