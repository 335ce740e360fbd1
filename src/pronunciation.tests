import ./fixtures { ipa, respelling }

fn spellings(text: Str, symbols: Symbols) -> List<Text> {
  of_form(Form.read(text, symbols.marks), symbols).map(syllables => spell(syllables, symbols))
}

test "a form is split into syllables and sounds" {
  symbols = ipa()
  syllables = of_form(Form.read("ˌtʃɪm.pænˈziː", symbols.marks), symbols)[0]
  expect syllables.map(syllable => syllable.stress) == [:secondary, :unstressed, :primary]
  expect syllables.map(syllable => syllable.sounds.size) == [3, 3, 2]
}

test "optional sounds, syllables and stresses are expanded" {
  expect spellings("ˈlʌn(t)ʃ", ipa()) == ["ˈlʌntʃ", "ˈlʌnʃ"]
  expect spellings("ˈbʌt.(ə)n", ipa()) == ["ˈbʌt.ən", "ˈbʌt.n"]
  expect spellings(each("ˈfæm.(ə).li", "ˈfæm(.ə).li"), ipa()) == ["ˈfæm.ə.li", "ˈfæm.li"]
  expect spellings("tə-ˈmā-(ˌ)tō", respelling()) == ["tə-ˈmā-ˌtō", "tə-ˈmā-tō"]
  expect spellings("ˈfī(-ə)r", respelling()) == ["ˈfī-ər", "ˈfīr"]
}

test "a pronunciation has one spelling" {
  expect spellings("tə.ˈmɑː.təʊ", ipa()) == ["təˈmɑː.təʊ"]
  expect spellings("ˈda\u{304}", respelling()) == ["ˈd\u{101}"]
}

test "what isn't a row of syllables is flagged" {
  expect spellings("ˈget", ipa()) fails :unknown_symbol("g")
  expect spellings("ˈd̪et", ipa()) fails :unknown_symbol("d̪")
  expect spellings("təˈmɑːtəʊ", ipa()) fails :several_vowels("mɑːtəʊ")
  expect spellings("-z-", ipa()) fails :no_vowel("z")
  expect spellings(each("təˈˌ", "tə(ˈ)(li)", "ˈˌtə", "ˈ.tə"), ipa()) fails :stray_stress
  expect spellings("(ə)", ipa()) fails :no_sounds
}

test "what's said not to be in the table never is, whichever symbols it has" {
  mark = each("\u{32a}", "\u{323}", "\u{32a}\u{303}", "\u{93e}", "ʰ")
  all: List<Text> = ["t", "s", "ts", "st", "s{mark}", "ts{mark}"]
  var listed = List<Text>()
  for symbol in all {
    if each(false, true) { listed.push(unicode.nfc(symbol)) }
  }

  symbols = Symbols.read("vowels a\nconsonants {listed.join(" ")}")
  for form in all.flat_map(first => all.map(second => "a{first}{second}")) {
    _ = spellings(form, symbols) catch flag {
      expect flag is :unknown_symbol(blamed)
        and not listed.has(blamed)
        and unicode.nfc(form).contains(blamed)
    }
  }
}

test "consonants that lose their vowel open the next syllable, after its stress mark" {
  expect spellings("ˈse-p(ə-)ˌrāt", respelling()) == ["ˈse-pə-ˌrāt", "ˈse-ˌprāt"]
  expect spellings("p(ə)ˈliːs", ipa()) == ["pəˈliːs", "ˈpliːs"]
  expect spellings("ˈhɪs.t(ə).ri", ipa()) == ["ˈhɪs.tə.ri", "ˈhɪs.tri"]
  expect spellings("-t(ə)r.i", ipa()) == ["tər.i", "tri"]
  expect spellings("p(ə)(ˈ)liːs", ipa()) == ["pəˈliːs", "pə.liːs", "ˈpliːs", "pliːs"]
  expect spellings("p(ə).(ɪ).li", ipa()) == ["pə.ɪ.li", "pə.li", "pɪ.li", "pli"]
}

test "several stretches that lose their vowels join the next syllable in order" {
  expect spellings("s(ə).p(ə)ˈreɪ", ipa()) == ["sə.pəˈreɪ", "səˈpreɪ", "spəˈreɪ", "ˈspreɪ"]
}

test "a stretch with a syllabic consonant stays a syllable, and can be joined" {
  expect spellings("ˈje-n(ə-)ˌrāt", respelling()) == ["ˈje-nə-ˌrāt", "ˈje-n-ˌrāt"]
  expect spellings("ˈbʌ.t(ə).n", ipa()) == ["ˈbʌ.tə.n", "ˈbʌ.tn"]
}

test "a stretch is flagged if it never had a vowel, has its own stress or has nothing to join" {
  expect spellings(each("ˈse-p-ˌrāt", "ˈse-(p-)ˌrāt"), respelling()) fails :no_vowel("p")
  expect spellings(each("ˈp(ə-)ˌlēs", "(ˌ)p(ə-)ˈlēs"), respelling()) fails :no_vowel("p")
  expect spellings(each("ˈsō-f(ə)", "ˈsō-f(ə)(-rē)", "-f(ə)-"), respelling()) fails :no_vowel("f")
}

test "a stretch is flagged if its letters would read as other symbols once they're joined" {
  expect spellings("t(ə-)ˈhē-tē", respelling()) fails :misread_when_joined("thē")
  expect spellings("s(ə)-h(ə)-ˈwē", respelling()) fails :misread_when_joined("shə")

  // A symbol can span three stretches, leave an unknown letter behind, or be made by NFC.
  symbols = Symbols.read("vowels a \u{1161}\nconsonants t s k tsk h th hw \u{1100}")
  expect spellings("t(a).s(a).ka", symbols) fails :misread_when_joined("tska")
  expect spellings("t(a).hwa", symbols) fails :misread_when_joined("thwa")
  expect spellings("\u{1100}(a).\u{1161}", symbols) fails :misread_when_joined(_)
}

test "consonants of different syllables don't run together where a break is left out" {
  expect spellings(
    each("ˈa-t(ə-)hē", "ˈa-t(əˌ)hē", "t(ə-pə-)hē", "t(ə-)(w)hē"),
    respelling(),
  ) fails :misread_when_joined("thē")
  expect spellings("ˈkæt(.ɪ)ʃ", ipa()) fails :misread_when_joined("kætʃ")

  // A symbol can span three syllables, take a part of another, or start with a syllabic consonant.
  symbols = Symbols.read("vowels a\nconsonants t s k tsk h th w hw g ng\nsyllabic n")
  expect spellings("t(a.)s(a.)ka", symbols) fails :misread_when_joined("tska")
  expect spellings("t(a.)hwa", symbols) fails :misread_when_joined("thwa")
  expect spellings("n(.)ga", symbols) fails :misread_when_joined("nga")
}

test "consonants of one syllable may run together, and so may vowels" {
  expect spellings("ˈlʌn(t)ʃ", ipa()) == ["ˈlʌntʃ", "ˈlʌnʃ"]
  expect spellings("s(ə.)t(r)ʃi", ipa()) == ["sə.trʃi", "sə.tʃi", "strʃi", "stʃi"]
  expect spellings("ˈfaɪ(.)ə", ipa()) == ["ˈfaɪ.ə", "ˈfaɪə"]

  symbols = Symbols.read("vowels a u ar ju\nconsonants j r")
  expect spellings("a(.u)r", symbols) == ["a.ur", "ar"]
  expect spellings("j(a.)u", symbols) == ["ja.u", "ju"]
}
