import ./fixtures { ipa, respelling }

fn Symbols.sound(self, letters: Str) -> Sound { @first_sound(letters) else panic("not a symbol") }

test "the longest symbol is matched" {
  symbols = ipa()
  for (letters, symbol) in [("tʃɪp", "tʃ"), ("tɪp", "t"), ("aɪən", "aɪə"), ("t̬ə", "t̬")] {
    expect symbols.spelling(symbols.sound(letters)) == symbol
  }

  expect symbols.first_sound("q") is none
  expect symbols.first_sound("") is none
}

test "sounds are similar only if they share a line" {
  symbols = ipa()
  expect symbols.are_similar(symbols.sound("ə"), symbols.sound("ɪ"))
  expect symbols.are_similar(symbols.sound("ʊ"), symbols.sound("ə"))
  expect not symbols.are_similar(symbols.sound("ɪ"), symbols.sound("ʊ"))
}

test "a table can choose its marks" {
  expect ipa().marks == Marks {}
  expect respelling().marks == Marks { syllable_break: '-' }
  expect Symbols.read("\u{feff}stress \" %\r\n").marks == Marks { primary: '"', secondary: '%' }
}

test "a mistake in a table is reported with its line" {
  cases: List<(Text, TableProblem)> = [
    ("vowel e", :unknown_keyword("vowel")),
    ("consonants a", :listed_twice("a")),
    ("vowels \u{101} a\u{304}", :listed_twice("\u{101}")),
    ("similar a e", :not_listed("e")),
    ("vowels a.i", :has_mark("a.i")),
    ("vowels ˈe", :has_mark("ˈe")),
    ("stress a b", :has_mark("a")),
    ("vowels \u{304}", :lone_diacritic("\u{304}")),
    ("break /", :bad_break),
    ("stress '", :bad_stress),
    ("stress ' '", :bad_stress),
    ("stress ' ,", :bad_stress),
    ("stress '' %", :bad_stress),
  ]
  for (line, problem) in cases {
    expect Symbols.read("# A table\nvowels a\n\n{line}") fails TableError {
      line_number: 4,
      problem,
    }
  }
}

test "a symbol with a mark in it is refused, whether it's listed before the marks or after" {
  mark = each("\"", "%", ".", "-", ",", "(", ")")
  symbol = each("{mark}a", "a{mark}", "a{mark}i")
  marks = "stress \" %\nbreak {each(".", "-")}"
  text = each("{marks}\nvowels {symbol}", "vowels {symbol}\n{marks}")
  expect Symbols.read(text) fails TableError { problem: :has_mark(_), .. }
}

test "any kind of space separates symbols, so none can contain one" {
  symbols = Symbols.read("vowels a{each(" ", "\t", "\u{a0}", "\u{2009}")}i")
  expect symbols.spellings == ["a", "i"]
}

test "no comment changes a table, whatever it says and whichever line it ends" (remark: Text) {
  var lines: List<Text> = [
    "vowels a a#", "consonants t d", "syllabic n", "", "similar t d", "break -", "stress ' %",
  ]
  plain = Symbols.read(lines.join("\n"))
  start = each(" #", "\t# a ", "\u{a0}## vowels ")
  lines[each(0..lines.size)].add(start + remark.replace("\n", " "))
  expect Symbols.read(lines.join("\n")) == plain
}
