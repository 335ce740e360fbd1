import ./fixtures { ipa, respelling, unflagged }

test "a headword is kept, and each pronunciation is listed once" {
  expect expand("either\tadj., pron.\t ˈaɪ.ðə ,ˈiː-, ˈiː.ðə(r)", ipa())
    == Outcome { line: "either\tadj., pron.\tˈaɪ.ðə, ˈiː.ðə, ˈiː.ðər", flagged: [] }
}

test "every fragment refers to the first form" {
  expect expand("ˈɡær.ɑːʒ, ɡəˈrɑːʒ, -ɪdʒ", ipa()).line == "ˈɡær.ɑːʒ, ɡəˈrɑːʒ, ˈɡær.ɪdʒ"
}

test "a blank line is kept, but a headword needs a pronunciation" {
  line = each("", " ", "\t")
  expect expand(line, ipa()) == Outcome { line, flagged: [] }
  expect clip(line, ipa()) == Outcome { line, flagged: [] }
  expect expand("either\t", ipa()).flagged == [Flagged { form: "", flag: :no_sounds }]
}

test "a flagged form stays in its place, and the others are still expanded" {
  outcome = expand("ˈaɪ.ðə, -ðɪ-, , ˈiː-", ipa())
  expect outcome.line == "ˈaɪ.ðə, [? -ðɪ-], [? ], ˈiː.ðə"
  expect outcome.flagged.map(flagged => flagged.flag) == [:no_room, :no_sounds]
}

test "if the first form is flagged, the whole entry is queried" {
  outcome = expand("ˈiː-, ˈaɪ.ðə", ipa())
  expect outcome.line == "[? ˈiː-], [? ˈaɪ.ðə]"
  expect outcome.flagged == [Flagged { form: "ˈiː-", flag: :first_is_fragment }]
  expect clip("ˈiː-, ˈaɪ.ðə", ipa()) == outcome
}

test "an entry that's given up on is queried as a whole" {
  expect give_up("either\tˈaɪ.ðə,ˈiː-", :too_slow) == Outcome {
    line: "either\t[? ˈaɪ.ðə], [? ˈiː-]",
    flagged: [Flagged { form: "ˈaɪ.ðə", flag: :too_slow }],
  }

  expect give_up(" ", :too_large) == Outcome { line: " ", flagged: [] }
}

test "clipping keeps the first form as it's written, and goes on after a flag" {
  outcome = clip("whether\tˈ(h)weð.ə, ˈweðə, ˈ(h)weð.ɚ", ipa())
  expect outcome.line == "whether\tˈ(h)weð.ə, [? ˈweðə], -ɚ"
  expect outcome.flagged == [Flagged { form: "ˈweðə", flag: :several_vowels("weðə") }]
}

test "the editor is told what's wrong with a form" {
  cases: List<(Text, Text)> = [
    ("(ə)", "has no sounds, or only optional ones"),
    ("(li", "has parentheses that are empty, nested or unmatched"),
    ("(ˈ)".repeat(60) + "li", "has too many optional parts to list every way of saying it"),
    ("li.", "has a syllable break that isn't between two syllables"),
    ("ˈˌli", "has a stress mark that doesn't start a syllable"),
    ("-z", "has \"z\", which isn't a whole syllable"),
    ("-əli", "needs a syllable break between the vowels of \"əli\""),
    ("t(ə)ˈʃiː", "has sounds that would read as other symbols once they're joined in \"tʃiː\""),
    ("-li-", "has no place, as the full form has too few syllables for its hyphens"),
    ("ˌpliːz-", "replaces the primary stress, and doesn't show where it goes"),
    ("ˈpliːs.mən", "only repeats the full form"),
  ]
  for (form, message) in cases {
    flagged = clip("ˈpliːs.mən, {form}", ipa()).flagged
    expect flagged.map(one => (one.form, one.flag.message())) == [(form, message)]
  }
}

test "the editor is told what's wrong with a stress pattern" {
  expect expand("ˈfaɪ(.)ə.r(ə)n, ˈ--, ˌ---, --ˈ-, ˌ-ˈ--", ipa()).flagged
      .map(one => one.flag.message())
    == [
      "needs as many hyphens as syllables, and the first form has 3 syllables",
      "leaves the word with no primary stress",
      "stresses a syllable that can be left out, or said with no vowel",
      "stresses two syllables that can be said as one",
    ]
}

test "consonants join the next syllable in first forms, complete alternatives and fragments" {
  cases = [
    ("separate\tˈse-p(ə-)ˌrāt", "separate\tˈse-pə-ˌrāt, ˈse-ˌprāt"),
    ("ˈä-p(ə-)ˌrāt, ˈȯ-", "ˈä-pə-ˌrāt, ˈä-ˌprāt, ˈȯ-pə-ˌrāt, ˈȯ-ˌprāt"),
    ("ˈse-pə-rət, -p(ə-)ˌrāt", "ˈse-pə-rət, ˈse-pə-ˌrāt, ˈse-ˌprāt"),
    ("ˈse-pə-rət, ˈse-p(ə-)ˌrāt", "ˈse-pə-rət, ˈse-pə-ˌrāt, ˈse-ˌprāt"),
  ]
  for (line, expanded) in cases { expect expand(line, respelling()) == unflagged(expanded) }
  expect expand("k(ə)ˈrek.tɪd, -təd", ipa())
    == unflagged("kəˈrek.tɪd, ˈkrek.tɪd, kəˈrek.təd, ˈkrek.təd")
}

test "clip keeps consonants with the syllable that they join" {
  expect clip("ˈse-pə-rət, ˈse-p(ə-)ˌrāt", respelling()) == unflagged("ˈse-pə-rət, -p(ə-)ˌrāt")
  expect clip("ˈä-p(ə-)ˌrāt, ˈȯ-p(ə-)ˌrāt", respelling()) == unflagged("ˈä-p(ə-)ˌrāt, ˈȯ-")
}

test "a fragment's consonants don't join a syllable that its hyphen stands for" {
  expect expand("ˈse-pə-ˌrāt, -b(ə)-", respelling()) == Outcome {
    line: "ˈse-pə-ˌrāt, [? -b(ə)-]",
    flagged: [Flagged { form: "-b(ə)-", flag: :no_vowel("b") }],
  }
}

test "a fragment that only gives a joined reading again is flagged" {
  expect expand("ˈse-p(ə-)ˌrāt, -ˌprāt", respelling()).flagged
    == [Flagged { form: "-ˌprāt", flag: :repeats_full_form }]
}

test "a fragment with no vowel that only repeats the first form is flagged as a repeat" {
  expect expand("ˈbʌt.(ə)n, -n, -m", ipa()) == Outcome {
    line: "ˈbʌt.ən, ˈbʌt.n, [? -n], ˈbʌt.m",
    flagged: [Flagged { form: "-n", flag: :repeats_full_form }],
  }
}

test "either syllable of a short word can be clipped off" {
  expect clip("ˈdā-tə, ˈdä-tə", respelling()) == unflagged("ˈdā-tə, ˈdä-")
  expect clip("ˈdā-tə, ˈdā-də", respelling()) == unflagged("ˈdā-tə, -də")
  expect expand("ˈdā-tə, ˈdä-", respelling()) == unflagged("ˈdā-tə, ˈdä-tə")
}

test "the limits that README.md lists stay as it says" {
  for (line, expanded) in [
    ("ˈbɑːθ.ruːm, -ʊm, -rʊm", "ˈbɑːθ.ruːm, ˈbɑːθ.ʊm, ˈbɑːθ.rʊm"),
    ("ˈprɪv.ə.si, ˈpraɪ-, ˈpraɪ.və-", "ˈprɪv.ə.si, ˈpraɪ.ə.si, ˈpraɪ.və.si"),
    ("ˈtem.pə.rə.ri, -pri", "ˈtem.pə.rə.ri, ˈtem.pə.rə.pri"),
  ] {
    expect expand(line, ipa()) == unflagged(expanded)
  }

  for (line, expanded) in [
    ("ˈhis-t(ə-)rē, -ri", "ˈhis-tə-rē, ˈhis-trē, ˈhis-tə-ri"),
    ("ˈfī-(ə)r-ˌwərk", "ˈfī-ər-ˌwərk, ˈfī-ˌrwərk"),
    ("ˈdā-tə, ˈda", "ˈdā-tə, ˈda"),
    ("pə-ˈlēs, -ˈplēz", "pə-ˈlēs, pə-ˈplēz"),
    ("ˈkəm-fər-tə-bəl, ˈkəmf-tər-", "ˈkəm-fər-tə-bəl, ˈkəmf-tər-tə-bəl"),
    ("ˈak-chə-wə-lē, -shə-lē", "ˈak-chə-wə-lē, ˈak-chə-shə-lē"),
  ] {
    expect expand(line, respelling()) == unflagged(expanded)
  }
}
