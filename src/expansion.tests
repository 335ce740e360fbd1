import ./fixtures { expanded, ipa, respelling }

test "fragments in the IPA" {
  cases = [
    ("təˈmɑː.təʊ", "-ˈmeɪ-", "təˈmeɪ.təʊ"),
    ("təˈmɑː.təʊ", "-meɪ-", "təˈmeɪ.təʊ"),
    ("təˈmɑː.təʊ", "-ˈmeɪ.t̬oʊ", "təˈmeɪ.t̬oʊ"),
    ("ˈʃed.juːl", "ˈsked-", "ˈsked.juːl"),
    ("ˈɡær.ɑːʒ", "-ɪdʒ", "ˈɡær.ɪdʒ"),
    ("ˈdɪk.ʃə.ne.ri", "-ʃən.ri", "ˈdɪk.ʃən.ri"),
    ("ˈkɒn.trə.vɜː.si", "kənˈtrɒv.ə-", "kənˈtrɒv.ə.si"),
    ("ədˈvɜː.tɪs.mənt", "-tɪz-", "ədˈvɜː.tɪz.mənt"),
    ("ˌmæɡ.əˈziːn", "ˈmæɡ-", "ˈmæɡ.əˌziːn"),
    ("ˈmem.ɔː.ri", "-(ə.)ri", "ˈmem.ə.ri, ˈmem.ri"),
    ("ˈfæm.ɪ.li", "-(ə)-", "ˈfæm.ə.li, ˈfæm.li"),
    ("ˈ(h)wɪs.ʊl", "-(ə)l", "ˈhwɪs.əl, ˈhwɪs.l, ˈwɪs.əl, ˈwɪs.l"),
  ]
  for (full, fragment, result) in cases { expect expanded(full, fragment, ipa()) == result }
}

test "fragments in a respelling whose syllable breaks are hyphens too" {
  cases = [
    ("tə-ˈmā-(ˌ)tō", "-ˈmä-", "tə-ˈmä-ˌtō, tə-ˈmä-tō"),
    ("ˈfam-lē", "ˈfa-mə-", "ˈfa-mə-lē"),
    ("ˌe-kə-ˈnä-mik", "ˌē-", "ˌē-kə-ˈnä-mik"),
    ("ˈlī-ˌbrer-ē", "-brē", "ˈlī-brē"),
    ("ˈnü-klē-ər", "-kyə-lər", "ˈnü-kyə-lər"),
    ("ˈfe-b(y)ə-ˌwer-ē", "ˈfe-brə-", "ˈfe-brə-ˌwer-ē"),
    ("kə-ˈlä-mə-tər", "ˈki-lə-ˌmē-", "ˈki-lə-ˌmē-tər"),
  ]
  for (full, fragment, result) in cases { expect expanded(full, fragment, respelling()) == result }
}

test "a fragment that drops a syllable replaces all that it was shortened from" {
  cases = [
    ("ˈyü-zhə-wəl", "-zhəl", "ˈyü-zhəl"),
    ("ˈan-yə-wəl", "-yəl", "ˈan-yəl"),
    ("ˈak-chə-wəl", "-chəl", "ˈak-chəl"),
    ("ˈval-yə-wə-bəl", "-yə-bəl", "ˈval-yə-bəl"),
    ("ri-ˈnü-wəl", "-ˈnül", "ri-ˈnül"),
    ("di-ˈtir-ē-ə-ˌrāt", "-ē-ˌāt", "di-ˈtir-ē-ˌāt"),
    ("ˈtem-pə-rə-ˌchu̇r", "-pə-(ˌ)chu̇r", "ˈtem-pə-ˌchu̇r, ˈtem-pə-chu̇r"),
    ("ˈ(h)yü-zhə-wəl", "-zhəl", "ˈhyü-zhəl, ˈyü-zhəl"),
    ("ˈgra-j(ə-)wə-lē", "-jə-lē", "ˈgra-jə-lē"),
  ]
  for (full, fragment, result) in cases { expect expanded(full, fragment, respelling()) == result }
  expect expanded("ˈtem.pə.rə.ri", "-pə.ri", ipa()) == "ˈtem.pə.ri"
  expect expanded("pəˈtɪk.jə.lə.li", "-jə.li", ipa()) == "pəˈtɪk.jə.li"
}

test "a fragment that only resembles the syllable before its place leaves it alone" {
  cases = [
    ("ˈkan-də-ˌdāt", "-dət", "ˈkan-də-dət"),         // The place begins with the same sound.
    ("ˈkwän-tə-dē", "-tē", "ˈkwän-tə-tē"),           // It begins with a similar one.
    ("ˈak-chə-wə-lē", "-shə-lē", "ˈak-chə-shə-lē"),  // A sound is changed as well.
  ]
  for (full, fragment, result) in cases { expect expanded(full, fragment, respelling()) == result }
  expect expanded("ˌsɪv.əl.aɪˈzeɪ.ʃən", "-ə-", ipa()) == "ˌsɪv.əl.əˈzeɪ.ʃən"
  expect expanded("ˌdef.ɪ.nɪ.tɪˈzeɪ.ʃən", "-sə-", ipa()) fails :ambiguous(_, _)
}

test "a fragment cut from the start of a short reading never doubles the first consonant" {
  first = each("p", "k", "sh", "sf")
  mark = each("ˈ", "ˌ", "")
  longest = [each("lēs", "ren", "wā"), "tə", "nē"]
  syllables = longest[..each(1..=3)]
  full = "{first}{each("(ə-)", "(ə)-", "(i)-(ə-)")}{mark}{syllables.join("-")}"
  count = each(1..=syllables.size)
  changed = syllables[..count].join("-") + each("d", "(z)")
  after = if count < syllables.size { "-" } else { "" }
  onset = each(first, "")
  words = expanded(full, "-{mark}{onset}{changed}{after}", respelling()) catch _ { return }
  for word in words.split(',') { expect (word, word.count(first)) == (word, 1) }
}

test "the primary stress is carried over all the syllables that are replaced" {
  expect expanded("ˌin-də-vi-jə-ˈwal", "-jal", respelling()) == "ˌin-də-vi-ˈjal"
  expect expanded("ˌin-də-vi-jə-ˈwa-lē", "-ja-lē", respelling()) fails :unclear_stress
}

test "a final mark stands for the rest of the word, and stresses the next syllable" {
  cases = [
    ("ə-ˈdəlt", each("ˈa-ˌ", "ˈaˌ", "ˈa-ˌ-", "ˈaˌ-", "ˈa(-)ˌ"), "ˈa-ˌdəlt"),
    ("ˈfī-ˌnan(t)s", "fə-ˈ", "fə-ˈnants, fə-ˈnans"),
    ("ˌsi-gə-ˈret", "ˈsi-gəˌ-", "ˈsi-gə-ˌret"),
    ("ˈje-nə-rət", "-n(ə-)ˌ", "ˈje-nə-ˌrət, ˈje-n-ˌrət"),
    ("ˈval-yə-wə-bəl-nəs", "-yə-bəl-ˌ", "ˈval-yə-bəl-ˌnəs"),
  ]
  for (full, fragment, result) in cases { expect expanded(full, fragment, respelling()) == result }
  expect expanded("ˌɔː.ɡən.aɪˈzeɪ.ʃən", each("-ɪˈ", "-ɪ.ˈ-"), ipa()) == "ˌɔː.ɡən.ɪˈzeɪ.ʃən"
}

test "a final mark in parentheses also leaves the next syllable unstressed" {
  expect expanded("ek-ˈskwi-zət", "ˈek-(ˌ)", respelling()) == "ˈek-ˌskwi-zət, ˈek-skwi-zət"
  expect expanded("ˈfī-ˌnans", "fə-(ˈ)", respelling()) == "fə-ˈnans, ˈfə-nans"
}

test "a place costs 5 more unless the next syllable has the mark's stress" {
  expect expanded("ˌpɒs.əˈbɪl.ɪ.ti", "-ɪˈ-", ipa()) == "ˌpɒs.ɪˈbɪl.ɪ.ti"

  // Reaching that syllable costs 4, 5 and 9.
  expect expanded("ˈvī-ə-ˌlāt", "ˈvī-ˌ", respelling()) == "ˈvī-ˌlāt"
  expect expanded("ˈvī-n-ˌlāt", "ˈvī-ˌ", respelling()) fails :ambiguous(_, _)
  expect expanded("ˈvī-nə-ˌlāt", "ˈvī-ˌ", respelling()) == "ˈvī-ˌnə-ˌlāt"
}

test "a primary mark is the fragment's own, and any other leaves it to take over the stress" {
  expect expanded("ˈi-lə-ˌstrāt", "i-ˈ", respelling()) == "i-ˈlə-ˌstrāt"
  expect expanded("ˈæd.və.taɪz", "-vɜːˈ-", ipa()) == "ˌæd.vɜːˈtaɪz"
  expect expanded("ˈæd.ʌlt", "edˌ", ipa()) == "ˈedˌʌlt"
  expect expanded("ˈæd.ʌlt", "ˈedˈ", ipa()) == "ˈedˈʌlt"
  expect expanded("ˈæb.səˈluːt", "-sɪˈ-", ipa()) == "ˈæb.sɪˈluːt"
}

test "a final mark can't take away the only primary stress" {
  expect expanded("ə-ˈdəlt", each("a-ˌ", "a-(ˈ)"), respelling()) fails :no_primary
  expect expanded("ˈfɪfˈtiːn", "fɪfˌ", ipa()) fails :no_primary
  expect expanded("ˈfɪfˈtiːn", "ˈfɪfˌ", ipa()) == "ˈfɪfˌtiːn"
}

test "a final mark needs a syllable on each side, and has to give something new" {
  expect expanded("ˈfɔː(.teɪ)", "ˈfəʊˌ", ipa()) == "ˈfəʊˌteɪ"
  expect expanded("ˈrüt", "ˈrau̇t-ˌ", respelling()) fails :no_room
  expect expanded("ə-ˈdəlt", "-ˈ", respelling()) fails :stray_stress
  expect expanded("ˌse-pə-ˈrāt", "ˈse-p(ə-)ˌ", respelling()) fails :no_vowel("p")
  expect expanded("ə-ˈdəlt", "ə-ˈ", respelling()) fails :repeats_full_form
  expect expanded("ˈa-ˌ", "ə-ˈdəlt", respelling()) fails :first_is_fragment
}

test "a complete form takes nothing from the first one" {
  expect expanded("ˈɒf.ən", "ɔːf.(t)ən", ipa()) == "ɔːf.tən, ɔːf.ən"
}

expect expanded("-ən", "-tən", ipa()) fails :first_is_fragment
expect expanded("(ə.)ni", "-(nə)", ipa()) fails :no_sounds
