import ./symbols { Marks }

fn cuts_of(text: Str, marks: Marks = Marks {}) -> Text {
  pieces = Form.read(text, marks).pieces
  all(pieces).map(cut => cut.apply(pieces).text(marks)).join(" ")
}

test "a form is cut at its breaks and stress marks" {
  expect cuts_of("ˈtʃaɪld") == "ˈtʃaɪld"
  expect cuts_of("təˈmeɪ.təʊ") == "tə- təˈmeɪ- təˈmeɪ.təʊ -ˈmeɪ- -ˈmeɪ.təʊ -təʊ"
  expect cuts_of("ə-ˈgō", Marks { syllable_break: '-' }) == "ə- ə-ˈgō -ˈgō"
}

test "a cut beside parentheses has to be a break in every reading" {
  expect cuts_of("ˈmeɪ(ˌ)təʊ") == "ˈmeɪ- ˈmeɪ(ˌ)təʊ -(ˌ)təʊ"
  expect cuts_of("ˈfæm.(ə.)li").ends_with(" -li")
  expect cuts_of("ˈfæm(.ə).li").starts_with("ˈfæm- ")
  expect cuts_of("t(ə.)ri") == "t(ə.)ri"
  expect cuts_of("ˈfaɪ(.ə)r") == "ˈfaɪ(.ə)r"
}
