import ./expansion { FullForm, expand }
import ./fixtures { expanded, ipa, respelling }

test "a pattern is hyphens, each with one mark at most" {
  expect Pattern.read("ˌ--ˈ-", Marks {})?.stresses == [:secondary, :unstressed, :primary]
  expect Pattern.read("-'-", Marks { primary: '\'' })?.stresses == [:unstressed, :primary]

  other = each("", "ˈ--(ˌ)-", "ˈ--(-)", "ˈ---ˌ", "ˈˌ---", "ˈˈ---", "ˈ- - -", "ˈ-.-.-", "ˈ-ə--")
  expect Pattern.read(other, Marks {}) is none
  expect expanded("ˌmæɡ.əˈziːn", other) fails _
  expect expanded("ˌsi-gə-ˈret", other, respelling()) fails _
}

test "the message for a garbled row of marks speaks of a pattern, if it has two hyphens" {
  var rows: List<Text> = [""]
  for _ in 0..5 {
    rows = rows.flat_map(row => ["", "-", "ˈ", "ˌ", "(", ")", "a"].map(c => row + c))
  }

  symbols = each(ipa(), respelling())
  full = FullForm.read("ˌaˈa", symbols)
  for row in Set.of(rows) {
    is_garbled =
      row.count("-") >= 2 and not row.contains("a") and Pattern.read(row, Marks {}) is none
    var message = ""
    _ = expand(full, row, symbols) catch flag { message = flag.message() }
    expect (row, message.contains("pattern")) == (row, is_garbled)
  }
}

test "a pattern replaces all of the word's stresses" {
  expect expanded("ˈɪm.pɔːt", "-ˈ-") == "ɪmˈpɔːt"
  expect expanded("ˌmæɡ.əˈziːn", "ˈ---") == "ˈmæɡ.ə.ziːn"
  expect expanded("ˌmæɡ.əˈziːn", "ˈ--ˌ-") == "ˈmæɡ.əˌziːn"
  expect expanded("ˌfɪfˈtiːn", "ˈ-ˈ-") == "ˈfɪfˈtiːn"
  expect expanded("təˈmeɪ(ˌ)təʊ", "ˈ---") == "ˈtə.meɪ.təʊ"
  expect expanded("wen", "ˈ-") == "ˈwen"
}

test "each stress stays with its vowel in every reading" {
  expect expanded("ˈse-p(ə-)ˌrāt", "ˌ--ˈ-", respelling()) == "ˌse-pə-ˈrāt, ˌse-ˈprāt"
  expect expanded("ˌsɪɡ.(ə)rˈet", "ˈ---") == "ˈsɪɡ.ər.et, ˈsɪɡ.ret"
  expect expanded("(ə.)ˈbaʊ.ti(ː)", "--ˈ-") == "ə.baʊˈtiː, ə.baʊˈti, baʊˈtiː, baʊˈti"
  expect expanded("ˈæ.d(e)ɪ", "-ˈ-") == "æˈdeɪ, æˈdɪ"
  expect expanded("ˈfaɪ(.)ə", "-ˈ-") == "faɪˈə, ˈfaɪə"
  expect expanded("fī(-ə)r", "ˈ--", respelling()) == "ˈfī-ər, ˈfīr"
}

test "a pattern finds its vowels however the letters are composed" {
  (long, broad) = (each("\u{101}", "a\u{304}"), each("\u{e4}", "a\u{308}"))
  expect expanded("ˈt͟h{long}-(s{broad}-)t{long}", "--ˈ-", respelling()) == "t͟hā-sä-ˈtā, t͟hā-ˈtā"
}

test "a pattern needs the right count, a primary stress and something new" {
  expect expanded("ˌsɪɡ.(ə)rˈet", each("ˈ--", "ˈ----", "-")) fails :wrong_count(3)
  expect expanded("ˈse-p(ə-)ˌrāt", "ˌ-ˈ-", respelling()) fails :wrong_count(3)
  expect expanded("ˌsɪɡ.(ə)rˈet", each("ˌ---", "---")) fails :no_primary
  expect expanded(each("ˌsɪɡ.əˈret", "(ˌ)sɪɡ.əˈret"), "ˌ--ˈ-") fails :repeats_full_form
  expect expanded("ˈ--", "ˈɪm.pɔːt") fails :first_is_fragment
}

test "a pattern can't stress a syllable that may be gone, or have no vowel" {
  full = each("ˈfæm.(ə.)li", "ˈhɪs.t(ə).ri", "ˈhɪs.t(ə.)ri", "ˈfaɪ(.ə)r.i", "ˈe(.æ.)ɪ")
  expect expanded(full, "-ˈ--") fails :stress_without_vowel
  expect expanded(full, "ˈ-ˌ--") fails :stress_without_vowel
  expect expanded("ˈse-p(ə-)ˌrāt", "-ˈ--", respelling()) fails :stress_without_vowel
}

test "a syllabic consonant is no vowel" {
  expect expanded(each("ˈbʌt.n", "ˈbʌt.(ə)n"), "-ˈ-") fails :stress_without_vowel
  expect expanded("ˈbʌt.n.həʊl", "--ˈ-") == "bʌt.nˈhəʊl"
}

expect expanded("ˈfaɪ(.)ə", "ˌ-ˈ-") fails :stresses_merge
