import ./fixtures { ipa, syllables_of }
import ./form { Form }

fn pictures(full: Str, fragment: Str) -> List<Text> {
  symbols = ipa()
  readings = pronunciation.of_form(Form.read(full, symbols.marks), symbols)
  edges = Form.read(fragment, symbols.marks).edges
  syllables = syllables_of(fragment, symbols)
  found = Query { readings, fragment: syllables, edges, symbols }.find()
  found.replaced.map(site => site.picture(readings, symbols))
}

test "an optional part that a hyphen stands for stays optional" {
  expect pictures("ˈdɪf.(ə.)rənt", "-rɪnt") == ["ˈdɪf.ə[rənt]", "ˈdɪf[rənt]"]
  expect pictures("(ə)ˈbaʊt", "-ˈbuːt") == ["ə[ˈbaʊt]", "[ˈbaʊt]"]
  expect pictures("ˈfɔː(.teɪ)", "ˈfəʊ-") == ["[ˈfɔː]teɪ", "[ˈfɔː]"]
}

test "a reading is left out if it lacks the syllables that fit best" {
  expect pictures("ˈtem.p(ə.)rə.tʃə", "-rɪ-") == ["ˈtem.pə[rə]tʃə"]
  expect pictures("ˈtem.p(ə.)rə.tʃə", "-prɪ-") == ["ˈtem[prə]tʃə"]
  expect pictures("ˈdɪf.(ə.)rənt.li", "-ɪ-") == ["ˈdɪf[ə]rənt.li"]
}

test "a joined syllable is replaced or kept whole" {
  expect pictures("ˈse.p(ə)ˌreɪt", "-ˌbreɪt") == ["ˈse[ˌpreɪt]"]
  expect pictures("ˈse.p(ə)ˌreɪt", "-rət") == ["ˈse.pə[ˌreɪt]"]
  expect pictures("ˈse.p(ə)ˌreɪt", "ˈsiː-") == ["[ˈse]pəˌreɪt", "[ˈse]ˌpreɪt"]
}

test "nothing is kept on a side with no hyphen" {
  expect pictures("(ə)ˈpɒs.əm", "ˈpɑːs-") == ["[ˈpɒs]əm"]
}

test "a hyphen stands for nothing only where all that it stood for is left out" {
  expect pictures("(pə.)(kə.)li", "-sə-") == ["pə[kə]li", "[kə]li"]
  expect pictures("ˈli(.pə)(.kə)", "-sə-") == ["ˈli[pə]kə", "ˈli[pə]"]
  expect pictures("(pə.)li(.kə).tuː", "-sə.sə-") == ["pə[li.kə]tuː", "[li.kə]tuː"]
}

test "whether a syllable is dropped is judged in each reading" {
  expect pictures("ˈjuː.ʒ(j)ə.wəl", "-ʒəl") == ["ˈjuː[ʒjə.wəl]", "ˈjuː[ʒə.wəl]"]
  expect pictures("ˈjuː.(ʒ)ə.wəl", "-ʒəl") == ["ˈjuː[ʒə.wəl]", "ˈjuː.ə[wəl]"]
  expect pictures("ˈjuː(ˌ)ʒə.wəl", "-ʒəl") == ["ˈjuːˌʒə[wəl]", "ˈjuː[ʒə.wəl]"]
  expect pictures("ˈjuː.(ʒə.)wəl", "-ʒəl") == ["ˈjuː[ʒə.wəl]", "ˈjuː[wəl]"]
}

test "whether a syllable is dropped is judged with the fragment's optional parts in" {
  expect pictures("ˈjuː.ʒə.wəl", "-(ʒ)əl") == ["ˈjuː[ʒə.wəl]"]
  expect pictures("ˈjuː.ʒə.wəl", "-ʒəl(z)") == ["ˈjuː.ʒə[wəl]"]
}

test "a dropped syllable never takes all that the hyphen stands for" {
  expect pictures("ˈnuː.wəl", "-ˈnuːl") == ["ˈnuː[wəl]"]
  expect pictures("ˈ(h)juː.wəl", "-ˈjuːl") == ["ˈhjuː[wəl]", "ˈjuː[wəl]"]
  expect pictures("(tə.)wəl", "-təl") == ["tə[wəl]", "[wəl]"]
  expect pictures("tə(.tə).wəl", "-təl") == ["tə[tə.wəl]", "tə[wəl]"]
}

test "a dropped syllable may leave the hyphen just an optional one to stand for" {
  expect pictures("(rɪ)ˈnuː.wəl", "-ˈnuːl") == ["rɪ[ˈnuː.wəl]", "[ˈnuː.wəl]"]
}

test "a tie is flagged, within a reading or between two" {
  expect pictures("ˈæ.pə.kə.li", "-sə-") fails :ambiguous("ˈæ[pə]kə.li", "ˈæ.pə[kə]li")
  expect pictures("ˈæ.(pə.)(kə.)li", "-sə-") fails :ambiguous("ˈæ[pə]kə.li", "ˈæ.pə[kə]li")
  expect pictures("ˈæ.ɡi(.kɪ)t.ə", "-kit-") fails :ambiguous("ˈæ.ɡi[kɪt]ə", "ˈæ[ɡit]ə")
}

test "a tie is flagged in a short reading, where a hyphen stands for nothing" {
  expect pictures("(ə.k)i(.tæ).lɔː", "-æ.æk-") fails :ambiguous("[i]tæ.lɔː", "[i.tæ]lɔː")
}

test "a tie is flagged between places that differ only in optional parts" {
  expect pictures("ˈmɪl.(ɪ.)(j)ən", "-i.ən") fails :ambiguous("ˈmɪl.ɪ[jən]", "ˈmɪl[ɪ.ən]")
  expect pictures("(pə.)(kə.)li", "sə-") fails :ambiguous("[pə]kə.li", "[kə]li")
  expect pictures("ˈli(.pə)(.kə)", "-sə") fails :ambiguous("ˈli.pə[kə]", "ˈli[pə]")
}

test "a hyphen keeps an optional sound that has joined the syllable before it" {
  expect pictures("ˈtiː(n.ə)(n)", "ˈdiː-") == ["[ˈtiːn]ən", "[ˈtiːn]ə"]
}

expect pictures("ˈruːt", "-ˈraʊt") fails :no_room
