import ./fixtures { ipa, respelling }

fn expanded(full: Str, text: Str, symbols: Symbols) -> Text {
  expand(FullForm.read(full, symbols), text, symbols).join(", ")
}

test "fragments in the IPA" {
  cases = [
    ("təˈmɑː.təʊ", "-ˈmeɪ-", "təˈmeɪ.təʊ"),
    ("təˈmɑː.təʊ", "-meɪ-", "təˈmeɪ.təʊ"),
    ("təˈmɑː.təʊ", "-ˈmeɪ.t̬oʊ", "təˈmeɪ.t̬oʊ"),
    ("ˈʃed.juːl", "ˈsked-", "ˈsked.juːl"),
    ("ˈɡær.ɑːʒ", "-ɪdʒ", "ˈɡær.ɪdʒ"),
    ("ˈdɪk.ʃə.ne.ri", "-ʃən.ri", "ˈdɪk.ʃən.ri"),
    ("ˈkɒn.trə.vɜː.si", "kənˈtrɒv.ə-", "kənˈtrɒv.ə.si"),
    ("ədˈvɜː.tɪs.mənt", "-tɪz-", "ədˈvɜː.tɪz.mənt"),
    ("ˌmæɡ.əˈziːn", "ˈmæɡ-", "ˈmæɡ.əˌziːn"),
    ("ˈmem.ɔː.ri", "-(ə.)ri", "ˈmem.ə.ri, ˈmem.ri"),
    ("ˈfæm.ɪ.li", "-(ə)-", "ˈfæm.ə.li, ˈfæm.li"),
    ("ˈ(h)wɪs.ʊl", "-(ə)l", "ˈhwɪs.əl, ˈhwɪs.l, ˈwɪs.əl, ˈwɪs.l"),
  ]
  for (full, fragment, result) in cases { expect expanded(full, fragment, ipa()) == result }
}

test "fragments in a respelling whose syllable breaks are hyphens too" {
  cases = [
    ("tə-ˈmā-(ˌ)tō", "-ˈmä-", "tə-ˈmä-ˌtō, tə-ˈmä-tō"),
    ("ˈfam-lē", "ˈfa-mə-", "ˈfa-mə-lē"),
    ("ˌe-kə-ˈnä-mik", "ˌē-", "ˌē-kə-ˈnä-mik"),
    ("ˈlī-ˌbrer-ē", "-brē", "ˈlī-brē"),
    ("ˈnü-klē-ər", "-kyə-lər", "ˈnü-kyə-lər"),
    ("ˈfe-b(y)ə-ˌwer-ē", "ˈfe-brə-", "ˈfe-brə-ˌwer-ē"),
    ("kə-ˈlä-mə-tər", "ˈki-lə-ˌmē-", "ˈki-lə-ˌmē-tər"),
  ]
  for (full, fragment, result) in cases { expect expanded(full, fragment, respelling()) == result }
}

test "a complete form takes nothing from the first one" {
  expect expanded("ˈɒf.ən", "ɔːf.(t)ən", ipa()) == "ɔːf.tən, ɔːf.ən"
}

expect expanded("-ən", "-tən", ipa()) fails :first_is_fragment
expect expanded("(ə.)ni", "-(nə)", ipa()) fails :no_sounds
