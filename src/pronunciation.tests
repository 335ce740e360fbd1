import ./fixtures { ipa, respelling }

fn spellings(text: Str, symbols: Symbols) -> List<Text> {
  of_form(Form.read(text, symbols.marks), symbols).map(syllables => spell(syllables, symbols))
}

test "a form is split into syllables and sounds" {
  symbols = ipa()
  syllables = of_form(Form.read("ˌtʃɪm.pænˈziː", symbols.marks), symbols)[0]
  expect syllables.map(syllable => syllable.stress) == [:secondary, :unstressed, :primary]
  expect syllables.map(syllable => syllable.sounds.size) == [3, 3, 2]
}

test "optional sounds, syllables and stresses are expanded" {
  expect spellings("ˈlʌn(t)ʃ", ipa()) == ["ˈlʌntʃ", "ˈlʌnʃ"]
  expect spellings("ˈbʌt.(ə)n", ipa()) == ["ˈbʌt.ən", "ˈbʌt.n"]
  expect spellings(each("ˈfæm.(ə).li", "ˈfæm(.ə).li"), ipa()) == ["ˈfæm.ə.li", "ˈfæm.li"]
  expect spellings("tə-ˈmā-(ˌ)tō", respelling()) == ["tə-ˈmā-ˌtō", "tə-ˈmā-tō"]
  expect spellings("ˈfī(-ə)r", respelling()) == ["ˈfī-ər", "ˈfīr"]
}

test "a pronunciation has one spelling" {
  expect spellings("tə.ˈmɑː.təʊ", ipa()) == ["təˈmɑː.təʊ"]
  expect spellings("ˈda\u{304}", respelling()) == ["ˈd\u{101}"]
}

test "what isn't a row of syllables is flagged" {
  expect spellings("ˈget", ipa()) fails :unknown_symbol("g")
  expect spellings("ˈd̪et", ipa()) fails :unknown_symbol("d̪")
  expect spellings("təˈmɑːtəʊ", ipa()) fails :several_vowels("mɑːtəʊ")
  expect spellings("-z-", ipa()) fails :no_vowel("z")
  expect spellings(each("təˈ", "ˈˌtə", "ˈ.tə"), ipa()) fails :stray_stress
  expect spellings("(ə)", ipa()) fails :no_sounds
}
