import ./fixtures { ipa, respelling }

test "a headword is kept, and each pronunciation is listed once" {
  expect expand("either\tadj., pron.\t ˈaɪ.ðə ,ˈiː-, ˈiː.ðə(r)", ipa())
    == Outcome { line: "either\tadj., pron.\tˈaɪ.ðə, ˈiː.ðə, ˈiː.ðər", flagged: [] }
}

test "every fragment refers to the first form" {
  expect expand("ˈɡær.ɑːʒ, ɡəˈrɑːʒ, -ɪdʒ", ipa()).line == "ˈɡær.ɑːʒ, ɡəˈrɑːʒ, ˈɡær.ɪdʒ"
}

test "a blank line is kept, but a headword needs a pronunciation" {
  line = each("", " ", "\t")
  expect expand(line, ipa()) == Outcome { line, flagged: [] }
  expect clip(line, ipa()) == Outcome { line, flagged: [] }
  expect expand("either\t", ipa()).flagged == [Flagged { form: "", flag: :no_sounds }]
}

test "a flagged form stays in its place, and the others are still expanded" {
  outcome = expand("ˈaɪ.ðə, -ðɪ-, , ˈiː-", ipa())
  expect outcome.line == "ˈaɪ.ðə, [? -ðɪ-], [? ], ˈiː.ðə"
  expect outcome.flagged.map(flagged => flagged.flag) == [:no_room, :no_sounds]
}

test "if the first form is flagged, the whole entry is queried" {
  outcome = expand("ˈiː-, ˈaɪ.ðə", ipa())
  expect outcome.line == "[? ˈiː-], [? ˈaɪ.ðə]"
  expect outcome.flagged == [Flagged { form: "ˈiː-", flag: :first_is_fragment }]
  expect clip("ˈiː-, ˈaɪ.ðə", ipa()) == outcome
}

test "so is an entry that's given up on" {
  expect give_up("either\tˈaɪ.ðə,ˈiː-", :too_slow) == Outcome {
    line: "either\t[? ˈaɪ.ðə], [? ˈiː-]",
    flagged: [Flagged { form: "ˈaɪ.ðə", flag: :too_slow }],
  }

  expect give_up(" ", :too_large) == Outcome { line: " ", flagged: [] }
}

test "clipping keeps the first form as it's written, and goes on after a flag" {
  outcome = clip("whether\tˈ(h)weð.ə, ˈweðə, ˈ(h)weð.ɚ", ipa())
  expect outcome.line == "whether\tˈ(h)weð.ə, [? ˈweðə], -ɚ"
  expect outcome.flagged == [Flagged { form: "ˈweðə", flag: :several_vowels("weðə") }]
}

test "the editor is told what's wrong with a form" {
  cases: List<(Text, Text)> = [
    ("(ə)", "has no sounds, or only optional ones"),
    ("(li", "has parentheses that are empty, nested or unmatched"),
    ("(ˈ)".repeat(60) + "li", "has too many optional parts to list every way of saying it"),
    ("li.", "has a syllable break that isn't between two syllables"),
    ("ˈˌli", "has a stress mark that doesn't start a syllable"),
    ("-z", "has \"z\", which isn't a whole syllable"),
    ("-əli", "needs a syllable break between the vowels of \"əli\""),
    ("t(ə)ˈʃiː", "has sounds that would read as other symbols once they're joined in \"tʃiː\""),
    ("-li-", "has no place, as the full form has too few syllables for its hyphens"),
    ("ˌpliːz-", "replaces the primary stress, and doesn't show where it goes"),
    ("ˈpliːs.mən", "only repeats the full form"),
  ]
  for (form, message) in cases {
    flagged = clip("ˈpliːs.mən, {form}", ipa()).flagged
    expect flagged.map(one => (one.form, one.flag.message())) == [(form, message)]
  }
}

test "and what's wrong with a stress pattern" {
  expect expand("ˈfaɪ(.)ə.r(ə)n, ˈ--, ˌ---, --ˈ-, ˌ-ˈ--", ipa()).flagged
      .map(one => one.flag.message())
    == [
      "needs as many hyphens as syllables, and the first form has 3 syllables",
      "leaves the word with no primary stress",
      "stresses a syllable that can be left out, or said with no vowel",
      "stresses two syllables that can be said as one",
    ]
}

fn unflagged(line: Str) -> Outcome { Outcome { line, flagged: [] } }

test "consonants join the next syllable in first forms, complete alternatives and fragments" {
  cases = [
    ("separate\tˈse-p(ə-)ˌrāt", "separate\tˈse-pə-ˌrāt, ˈse-ˌprāt"),
    ("ˈä-p(ə-)ˌrāt, ˈȯ-", "ˈä-pə-ˌrāt, ˈä-ˌprāt, ˈȯ-pə-ˌrāt, ˈȯ-ˌprāt"),
    ("ˈse-pə-rət, -p(ə-)ˌrāt", "ˈse-pə-rət, ˈse-pə-ˌrāt, ˈse-ˌprāt"),
    ("ˈse-pə-rət, ˈse-p(ə-)ˌrāt", "ˈse-pə-rət, ˈse-pə-ˌrāt, ˈse-ˌprāt"),
  ]
  for (line, expanded) in cases { expect expand(line, respelling()) == unflagged(expanded) }
  expect expand("k(ə)ˈrek.tɪd, -təd", ipa())
    == unflagged("kəˈrek.tɪd, ˈkrek.tɪd, kəˈrek.təd, ˈkrek.təd")
}

test "they do so in clip too" {
  expect clip("ˈse-pə-rət, ˈse-p(ə-)ˌrāt", respelling()) == unflagged("ˈse-pə-rət, -p(ə-)ˌrāt")
  expect clip("ˈä-p(ə-)ˌrāt, ˈȯ-p(ə-)ˌrāt", respelling()) == unflagged("ˈä-p(ə-)ˌrāt, ˈȯ-")
}

test "a fragment's consonants don't join a syllable that its hyphen stands for" {
  expect expand("ˈse-pə-ˌrāt, -b(ə)-", respelling()) == Outcome {
    line: "ˈse-pə-ˌrāt, [? -b(ə)-]",
    flagged: [Flagged { form: "-b(ə)-", flag: :no_vowel("b") }],
  }
}

test "a fragment that only gives a joined reading again is flagged" {
  expect expand("ˈse-p(ə-)ˌrāt, -ˌprāt", respelling()).flagged
    == [Flagged { form: "-ˌprāt", flag: :repeats_full_form }]
}

test "a fragment with no vowel that only repeats the first form is flagged as a repeat" {
  expect expand("ˈbʌt.(ə)n, -n, -m", ipa()) == Outcome {
    line: "ˈbʌt.ən, ˈbʌt.n, [? -n], ˈbʌt.m",
    flagged: [Flagged { form: "-n", flag: :repeats_full_form }],
  }
}

test "either syllable of a short word can be clipped off" {
  expect clip("ˈdā-tə, ˈdä-tə", respelling()) == unflagged("ˈdā-tə, ˈdä-")
  expect clip("ˈdā-tə, ˈdā-də", respelling()) == unflagged("ˈdā-tə, -də")
  expect expand("ˈdā-tə, ˈdä-", respelling()) == unflagged("ˈdā-tə, ˈdä-tə")
}

test "the limits that README.md lists stay as it says" {
  for (line, expanded) in [
    ("ˈbɑːθ.ruːm, -ʊm, -rʊm", "ˈbɑːθ.ruːm, ˈbɑːθ.ʊm, ˈbɑːθ.rʊm"),
    ("ˈprɪv.ə.si, ˈpraɪ-, ˈpraɪ.və-", "ˈprɪv.ə.si, ˈpraɪ.ə.si, ˈpraɪ.və.si"),
    ("ˈtem.pə.rə.ri, -pri", "ˈtem.pə.rə.ri, ˈtem.pə.rə.pri"),
  ] {
    expect expand(line, ipa()) == unflagged(expanded)
  }

  for (line, expanded) in [
    ("ˈhis-t(ə-)rē, -ri", "ˈhis-tə-rē, ˈhis-trē, ˈhis-tə-ri"),
    ("ˈfī-(ə)r-ˌwərk", "ˈfī-ər-ˌwərk, ˈfī-ˌrwərk"),
    ("ˈdā-tə, ˈda", "ˈdā-tə, ˈda"),
    ("pə-ˈlēs, -ˈplēz", "pə-ˈlēs, pə-ˈplēz"),
    ("ˈkəm-fər-tə-bəl, ˈkəmf-tər-", "ˈkəm-fər-tə-bəl, ˈkəmf-tər-tə-bəl"),
    ("ˈak-chə-wə-lē, -shə-lē", "ˈak-chə-wə-lē, ˈak-chə-shə-lē"),
  ] {
    expect expand(line, respelling()) == unflagged(expanded)
  }
}

fn led(lead: FormNumber, line: Str) -> Outcome { clip(line, respelling(), lead: lead) }

test "a form goes to the front, and the others follow in their old order" {
  expect clip("schedule\tˈʃed.juːl, ˈsked.juːl", ipa(), lead: 2)
    == unflagged("schedule\tˈsked.juːl, ˈʃed-")
  expect clip("tomato\ttəˈmɑː.təʊ, təˈmeɪ.təʊ", ipa(), lead: 2)
    == unflagged("tomato\ttəˈmeɪ.təʊ, -ˈmɑː-")
  expect led(3, "ˈdā-tə, ˈda-tə, ˈdä-tə, ˈdä-də") == unflagged("ˈdä-tə, ˈdā-, ˈda-, -də")
  expect led(2, "ˈen-və-ˌlōp, ˈän-, -vi-") == unflagged("ˈän-və-ˌlōp, ˈen-, ˈen-vi-")
  expect led(3, "ˈdā-tə, -də, ˈdä-") == unflagged("ˈdä-tə, ˈdā-, ˈdā-də")
  expect led(3, "tə-ˈmā-(ˌ)tō, -ˈmä-, tə-ˈma-tō")
    == unflagged("tə-ˈma-tō, -ˈmā-(ˌ)tō, -ˈmä-ˌtō, -ˈmä-")
}

test "a reordered entry prints no alternative twice" {
  expect led(3, "ˈgrō-sə-rē, -s(ə-)rē, ˈgrōsh-rē") == unflagged("ˈgrōsh-rē, ˈgrō-sə-, ˈgrō-srē")
  expect led(3, "ˈfe-byə-ˌwer-ē, ˈfe-bə-, -ˌre-rē, ˈfe-b(r)ə-")
    == unflagged("ˈfe-byə-ˌre-rē, -ˌwer-ē, -bə-ˌwer-ē, -brə-ˌwer-ē")
  expect led(3, "ˈfe-byə-ˌwer-ē, ˈfe-b(r)ə-, -ˌre-rē, ˈfe-bə-")
    == unflagged("ˈfe-byə-ˌre-rē, -ˌwer-ē, -brə-ˌwer-ē, -bə-ˌwer-ē")
  expect led(2, "ˈdā-tə, ˈda-tə, ˈda\u{304}-tə") == unflagged("ˈda-tə, ˈdā-")
  expect led(2, "ˈdā-tə, ˈda-tə, Q, Q").line == "ˈda-tə, ˈdā-, [? Q], [? Q]"
}

test "a complete form that leads keeps its spelling and parentheses" {
  expect led(2, "tə-ˈmā-(ˌ)tō, tə-ˈmä-(ˌ)tō") == unflagged("tə-ˈmä-(ˌ)tō, -ˈmā-")
  expect led(2, "tə-ˈmā-tō, təˈma\u{308}-tō") == unflagged("təˈma\u{308}-tō, -ˈmā-")
}

test "a fragment that leads is written as expand writes it" {
  expect led(2, "ˈen-və-ˌlōp, {each("ˈän-", "ˈa\u{308}n-")}") == unflagged("ˈän-və-ˌlōp, ˈen-")
  expect led(2, "pi-ˈkän, -ˈkan, pē-ˈkan") == unflagged("pi-ˈkan, -ˈkän, pē-")
  expect led(2, "ˈin-t(ə-)rəst, -ˌtrest") == unflagged("ˈin-ˌtrest, -t(ə-)rəst")
}

test "a fragment that gives several pronunciations can't lead" {
  expect led(2, "tə-ˈmā-(ˌ)tō, -ˈmä-, tə-ˈma-(ˌ)tō") == Outcome {
    line: "tə-ˈmā-(ˌ)tō, [? -ˈmä-], -ˈma-",
    flagged: [Flagged { form: "-ˈmä-", flag: :cannot_lead }],
  }

  outcome = led(3, "ˈhis-tə-rē, , -t(ə-)rē, -t(ə-)rē, -rē")
  expect outcome.line == "ˈhis-tə-rē, [? ], [? -t(ə-)rē], -t(ə-)rē, [? -rē]"
  expect outcome.flagged.map(one => one.flag) == [:no_sounds, :cannot_lead, :repeats_full_form]
}

test "an entry is clipped as usual if it's too short, or its first form or its lead is flagged" {
  line = each(
    "",
    " \t",
    "cat\tˈkat",
    "ˈdā-tə, ˈdā-tə, ˈda-tə",
    "ˈdā-tə, ˈdQ-tə, ˈda-tə",
    "ˈdQ-tə, ˈda-tə",
    "ˈdā-, ˈda-tə",
    "ˈdā-tə, , ˈda-tə",
    "tə-ˈmā-(ˌ)tō, -ˈmā-",
  )
  expect led(2, line) == clip(line, respelling())
  expect led(3, "ˈle-vər, ˈlē-vər") == unflagged("ˈle-vər, ˈlē-")
}

test "a fragment that expand flags stops the move" {
  line = "ˈdāt, {each("-də", "ˈ--", "ˈd(a-ˌ", "ˈda-)", "(-də")}, ˈda-tə, ˈdāt, ˈda-tə, Q"
  expect led(3, line) == Outcome { ..clip(line, respelling()), kept_order: true }
  expect led(2, "ˈdā-tə, ˈda-, ˈda-)") == Outcome {
    line: "ˈdā-tə, ˈda-, [? ˈda-)]",
    flagged: [Flagged { form: "ˈda-)", flag: :bad_parentheses }],
    kept_order: true,
  }
}

test "that's only reported if the entry would have been reordered" {
  expect not led(each(1, 2, 3, 4), "tə-ˈmā-(ˌ)tō, -ˈmä-, -tQ").kept_order
}

test "any other flagged form follows the lead, as it was written" {
  outcome = led(2, "ˈdāt, ˈda-tə, ˈdāt, ˈda-tə, Q, ˈd(a-tə,")
  expect outcome.line == "ˈda-tə, ˈdāt, [? ˈda-tə], [? Q], [? ˈd(a-tə], [? ]"
  expect outcome.flagged.map(one => one.flag)
    == [:repeats_full_form, :unknown_symbol("Q"), :bad_parentheses, :no_sounds]
  expect led(2, "ˈdā-tə, ˈda-, ˈda-").line == "ˈda-tə, ˈdā-, [? ˈda-]"
}

test "stress is shown against the form that leads" {
  for (line, clipped) in [
    ("ˈa-ˌdəlt, ə-ˈdəlt", "ə-ˈdəlt, ˈa-ˌ"),
    ("ˌma-gə-ˈzēn, ˈ---", "ˈma-gə-zēn, ˌ--ˈ-"),
  ] {
    expect clip(line, respelling(), show_stress: true, lead: 2) == unflagged(clipped)
  }
}
