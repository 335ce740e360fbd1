import ./fixtures { ipa, respelling }
import ./symbols { Symbols }

fn cuts_of(text: Str, symbols: Symbols = ipa()) -> Text {
  form = Form.read(text, symbols.marks)
  cuts = all(form.pieces, pronunciation.of_form(form, symbols))
  cuts.map(cut => cut.apply(form.pieces).text(symbols.marks)).join(" ")
}

test "a form is cut at its breaks and stress marks" {
  expect cuts_of("ˈtʃaɪld") == "ˈtʃaɪld"
  expect cuts_of("təˈmeɪ.təʊ") == "tə- təˈmeɪ- təˈmeɪ.təʊ -ˈmeɪ- -ˈmeɪ.təʊ -təʊ"
  expect cuts_of("ə-ˈgō", respelling()) == "ə- ə-ˈgō -ˈgō"
}

test "a cut beside parentheses has to be a break in every reading" {
  expect cuts_of("ˈmeɪ(ˌ)təʊ") == "ˈmeɪ- ˈmeɪ(ˌ)təʊ -(ˌ)təʊ"
  expect cuts_of("ˈfæm.(ə.)li").ends_with(" -li")
  expect cuts_of("ˈfæm(.ə).li").starts_with("ˈfæm- ")
  expect cuts_of("t(ə.)ri") == "t(ə.)ri"
  expect cuts_of("ˈfaɪ(.ə)r") == "ˈfaɪ(.ə)r"
}

test "consonants aren't cut off from a syllable that they join" {
  expect cuts_of("p(ə)ˈliːs") == "p(ə)ˈliːs"
  expect cuts_of("ˈhɪs.t(ə).ri") == "ˈhɪs- ˈhɪs.t(ə).ri -t(ə).ri"
  expect cuts_of("ˈse-p(ə-)ˌrāt", respelling()) == "ˈse- ˈse-p(ə-)ˌrāt -p(ə-)ˌrāt"
  expect cuts_of("s(ə).p(ə).(ɪ).a.i") == "s(ə).p(ə).(ɪ).a- s(ə).p(ə).(ɪ).a.i -i"
  expect cuts_of("n(ə)ˌreɪt") == "n(ə)- n(ə)ˌreɪt -ˌreɪt"
}
