import ./fixtures { ipa, respelling }

fn expanded(full: Str, text: Str, symbols: Symbols) -> Text {
  expand(FullForm.read(full, symbols), text, symbols).join(", ")
}

test "fragments in the IPA" {
  cases = [
    ("təˈmɑː.təʊ", "-ˈmeɪ-", "təˈmeɪ.təʊ"),
    ("təˈmɑː.təʊ", "-meɪ-", "təˈmeɪ.təʊ"),
    ("təˈmɑː.təʊ", "-ˈmeɪ.t̬oʊ", "təˈmeɪ.t̬oʊ"),
    ("ˈʃed.juːl", "ˈsked-", "ˈsked.juːl"),
    ("ˈɡær.ɑːʒ", "-ɪdʒ", "ˈɡær.ɪdʒ"),
    ("ˈdɪk.ʃə.ne.ri", "-ʃən.ri", "ˈdɪk.ʃən.ri"),
    ("ˈkɒn.trə.vɜː.si", "kənˈtrɒv.ə-", "kənˈtrɒv.ə.si"),
    ("ədˈvɜː.tɪs.mənt", "-tɪz-", "ədˈvɜː.tɪz.mənt"),
    ("ˌmæɡ.əˈziːn", "ˈmæɡ-", "ˈmæɡ.əˌziːn"),
    ("ˈmem.ɔː.ri", "-(ə.)ri", "ˈmem.ə.ri, ˈmem.ri"),
    ("ˈfæm.ɪ.li", "-(ə)-", "ˈfæm.ə.li, ˈfæm.li"),
    ("ˈ(h)wɪs.ʊl", "-(ə)l", "ˈhwɪs.əl, ˈhwɪs.l, ˈwɪs.əl, ˈwɪs.l"),
  ]
  for (full, fragment, result) in cases { expect expanded(full, fragment, ipa()) == result }
}

test "fragments in a respelling whose syllable breaks are hyphens too" {
  cases = [
    ("tə-ˈmā-(ˌ)tō", "-ˈmä-", "tə-ˈmä-ˌtō, tə-ˈmä-tō"),
    ("ˈfam-lē", "ˈfa-mə-", "ˈfa-mə-lē"),
    ("ˌe-kə-ˈnä-mik", "ˌē-", "ˌē-kə-ˈnä-mik"),
    ("ˈlī-ˌbrer-ē", "-brē", "ˈlī-brē"),
    ("ˈnü-klē-ər", "-kyə-lər", "ˈnü-kyə-lər"),
    ("ˈfe-b(y)ə-ˌwer-ē", "ˈfe-brə-", "ˈfe-brə-ˌwer-ē"),
    ("kə-ˈlä-mə-tər", "ˈki-lə-ˌmē-", "ˈki-lə-ˌmē-tər"),
  ]
  for (full, fragment, result) in cases { expect expanded(full, fragment, respelling()) == result }
}

test "a fragment that drops a syllable replaces all that it was shortened from" {
  cases = [
    ("ˈyü-zhə-wəl", "-zhəl", "ˈyü-zhəl"),
    ("ˈan-yə-wəl", "-yəl", "ˈan-yəl"),
    ("ˈak-chə-wəl", "-chəl", "ˈak-chəl"),
    ("ˈval-yə-wə-bəl", "-yə-bəl", "ˈval-yə-bəl"),
    ("ri-ˈnü-wəl", "-ˈnül", "ri-ˈnül"),
    ("di-ˈtir-ē-ə-ˌrāt", "-ē-ˌāt", "di-ˈtir-ē-ˌāt"),
    ("ˈtem-pə-rə-ˌchu̇r", "-pə-(ˌ)chu̇r", "ˈtem-pə-ˌchu̇r, ˈtem-pə-chu̇r"),
    ("ˈ(h)yü-zhə-wəl", "-zhəl", "ˈhyü-zhəl, ˈyü-zhəl"),
    ("ˈgra-j(ə-)wə-lē", "-jə-lē", "ˈgra-jə-lē"),
  ]
  for (full, fragment, result) in cases { expect expanded(full, fragment, respelling()) == result }
  expect expanded("ˈtem.pə.rə.ri", "-pə.ri", ipa()) == "ˈtem.pə.ri"
  expect expanded("pəˈtɪk.jə.lə.li", "-jə.li", ipa()) == "pəˈtɪk.jə.li"
}

test "a fragment that only resembles the syllable before its place leaves it alone" {
  cases = [
    ("ˈkan-də-ˌdāt", "-dət", "ˈkan-də-dət"),         // The place begins with the same sound.
    ("ˈkwän-tə-dē", "-tē", "ˈkwän-tə-tē"),           // It begins with a similar one.
    ("ˈak-chə-wə-lē", "-shə-lē", "ˈak-chə-shə-lē"),  // A sound is changed as well.
  ]
  for (full, fragment, result) in cases { expect expanded(full, fragment, respelling()) == result }
  expect expanded("ˌsɪv.əl.aɪˈzeɪ.ʃən", "-ə-", ipa()) == "ˌsɪv.əl.əˈzeɪ.ʃən"
  expect expanded("ˌdef.ɪ.nɪ.tɪˈzeɪ.ʃən", "-sə-", ipa()) fails :ambiguous(_, _)
}

test "the primary stress is carried over all the syllables that are replaced" {
  expect expanded("ˌin-də-vi-jə-ˈwal", "-jal", respelling()) == "ˌin-də-vi-ˈjal"
  expect expanded("ˌin-də-vi-jə-ˈwa-lē", "-ja-lē", respelling()) fails :unclear_stress
}

test "a complete form takes nothing from the first one" {
  expect expanded("ˈɒf.ən", "ɔːf.(t)ən", ipa()) == "ɔːf.tən, ɔːf.ən"
}

expect expanded("-ən", "-tən", ipa()) fails :first_is_fragment
expect expanded("(ə.)ni", "-(nə)", ipa()) fails :no_sounds
