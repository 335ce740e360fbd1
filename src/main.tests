// These tests run the real main on a simulated machine.
import server/scenarios { CommandResult, run_command, start_command, write_file }
import ./fixtures { ipa_file, respelling_file }

fn with_tool(scene: fn()) {
  scenarios.run(main, autostart: false, files: [("in", "either\tˈaɪ.ðə, ˈiː-\r\n")], () => {
    write_file("ipa", ipa_file)
    write_file("respelling", respelling_file)
    scene()
  })
}

test "expands a file, or standard input" with scenarios {
  with_tool(() => {
    expect run_command("expand -s ipa in") == CommandResult { stdout: "either\tˈaɪ.ðə, ˈiː.ðə\n" }
    expect run_command("-s ipa expand", input: "\n(h)wen")
      == CommandResult { stdout: "\nhwen, wen\n" }
    expect run_command("expand --symbols ipa -") == CommandResult {}
  })
}

test "only the last column is read, whatever ends the line" with scenarios {
  with_tool(() => {
    write_file("words", "either\tadj., pron.\t ˈaɪ.ðə ,ˈiː-, ˈiː.ðə(r)\r\n\r\n-ly\tˈiː-\tli")
    expect run_command("expand --symbols ipa words")
      == CommandResult { stdout: "either\tadj., pron.\tˈaɪ.ðə, ˈiː.ðə, ˈiː.ðər\n\n-ly\tˈiː-\tli\n" }
  })
}

test "clips what expand wrote" with scenarios {
  with_tool(() => {
    expect run_command("clip -s ipa", input: run_command("expand -s ipa in").stdout)
      == CommandResult { stdout: "either\tˈaɪ.ðə, ˈiː-\n" }
  })
}

test "clip takes --show-stress, expand refuses it, and the help describes it" with scenarios {
  with_tool(() => {
    input = "adult\tə-ˈdəlt, ˈa-ˌdəlt, ˈə-dəlt, -ˈ-\n"
    expect run_command("clip --show-stress -s respelling", input: input) == CommandResult {
      exit_code: 1,
      stdout: "adult\tə-ˈdəlt, ˈa-ˌ, ˈ--, [? -ˈ-]\n",
      stderr: "variants: line 1: \"-ˈ-\" only repeats the full form\n",
    }

    refused = run_command("expand --show-stress -s respelling", input: input)
    expect refused.exit_code == 2 and refused.stdout == ""
    expect refused.stderr.contains("--show-stress is only for clip")
    for command in ["--help", "clip --help"] {
      expect run_command(command).stdout.contains("print every change of stress")
    }
  })
}

test "clip takes --lead, also with --show-stress, and the help describes it" with scenarios {
  with_tool(() => {
    input = "schedule\tn., v.\tˈʃed.juːl, ˈsked.juːl\n\ncat\tˈkæt\n"
    expect run_command("clip --lead 2 -s ipa", input: input)
      == CommandResult { stdout: "schedule\tn., v.\tˈsked.juːl, ˈʃed-\n\ncat\tˈkæt\n" }
    expect run_command("clip --show-stress --lead 2 -s respelling", input: "ˈa-ˌdəlt, ə-ˈdəlt")
      == CommandResult { stdout: "ə-ˈdəlt, ˈa-ˌ\n" }
    for number in ["1", "+3", "99999999999999999999"] {
      expect run_command("clip --lead {number} -s ipa", input: input)
        == run_command("clip -s ipa", input: input)
    }

    for command in ["--help", "clip --help"] {
      expect run_command(command).stdout.contains("move form N of each entry to the front")
    }
  })
}

test "a fragment that can't lead is flagged" with scenarios {
  with_tool(() => {
    expect run_command("clip --lead 2 -s respelling", input: "tə-ˈmā-(ˌ)tō, -ˈmä-")
      == CommandResult {
        exit_code: 1,
        stdout: "tə-ˈmā-(ˌ)tō, [? -ˈmä-]\n",
        stderr: "variants: line 1: \"-ˈmä-\" gives several pronunciations, "
          + "so it has to be written in full to lead\n",
      }
  })
}

test "an entry with a flagged fragment keeps its order, and the editor is told" with scenarios {
  with_tool(() => {
    input = "ˈdā-tə, ˈda-, -dQ\nˈdāt, ˈda-tə, -də\nˈdā-tə, ˈda-tə, -tə\nˈdā-tə, ˈda-, ˈdQ-tə\n"
    usual = run_command("clip -s respelling", input: input).stderr
    kept = "the entry kept its order, as a flagged fragment refers to its first form"
    var messages = ""
    for index, message in usual.lines() {
      messages.add("{message}\n")
      if index < 3 { messages.add("variants: line {index + 1}: {kept}\n") }
    }

    expect run_command("clip --lead 2 -s respelling", input: input) == CommandResult {
      exit_code: 1,
      stdout: "ˈdā-tə, ˈda-, [? -dQ]\nˈdāt, ˈda-tə, [? -də]\nˈdā-tə, ˈda-, [? -tə]\n"
        + "ˈda-tə, ˈdā-, [? ˈdQ-tə]\n",
      stderr: messages,
    }
  })
}

test "--lead is only for clip, and takes a whole number of at least 1" with scenarios {
  command = each(
    "clip --lead 0",
    "clip --lead -1",
    "clip --lead 1.5",
    "clip --lead two",
    "clip --lead=",
    "clip --lead",
    "expand --lead 1",
    "expand --lead 2",
  )
  with_tool(() => {
    refused = run_command("{command} -s ipa in")
    expect refused.exit_code == 2 and refused.stdout == ""
    expect refused.stderr.lines()[0].contains("--lead")
  })
}

test "a table can be all in ASCII" with scenarios {
  with_tool(() => {
    write_file("sampa", "stress \" %\nvowels @ @U A: eI\nconsonants t m\n")
    expect run_command("clip -s sampa", input: `t@"mA:.t@U, t@"meI.t@U`)
      == CommandResult { stdout: `t@"mA:.t@U, -"meI-` + "\n" }
  })
}

test "a comment may follow a table's symbols" with scenarios {
  with_tool(() => {
    commented = respelling_file.utf8_lossy().replace("\nconsonants", " # as in it\nconsonants")
    write_file("commented", "{commented}vowels a# #ours\n")
    expect run_command("expand -s commented", input: "ˈdis-ə-plin-ər-ē, -plən-\nˈdā-tə, -ta#\n")
      == CommandResult { stdout: "ˈdis-ə-plin-ər-ē, ˈdis-ə-plən-ər-ē\nˈdā-tə, ˈdā-ta#\n" }
  })
}

test "a tie is flagged for an editor, and the run goes on" with scenarios {
  with_tool(() => {
    expect run_command("expand -s ipa", input: "ˈdef.ɪ.nɪ.tɪ.vi, -sə-\n(h)wen\n") == CommandResult {
      exit_code: 1,
      stdout: "ˈdef.ɪ.nɪ.tɪ.vi, [? -sə-]\nhwen, wen\n",
      stderr: "variants: line 1: \"-sə-\" fits two places equally well: "
        + "ˈdef.ɪ[nɪ]tɪ.vi and ˈdef.ɪ.nɪ[tɪ]vi\n",
    }
  })
}

test "expand flags a fragment that gives nothing new" with scenarios {
  with_tool(() => {
    input = "probably\tˈprä-bə-blē, -blē, ˈprä-lē\nˈhis-t(ə-)rē, -rē\nˈprä-bə-blē, prä-\n"
    expect run_command("expand -s respelling", input: input) == CommandResult {
      exit_code: 1,
      stdout: "probably\tˈprä-bə-blē, [? -blē], ˈprä-lē\n"
        + "ˈhis-tə-rē, ˈhis-trē, [? -rē]\n"
        + "ˈprä-bə-blē, [? prä-]\n",
      stderr: "variants: line 1: \"-blē\" only repeats the full form\n"
        + "variants: line 2: \"-rē\" only repeats the full form\n"
        + "variants: line 3: \"prä-\" only repeats the full form\n",
    }
  })
}

test "clip flags a fragment with nothing new, and a complete form that repeats every reading"
    with scenarios {
  with_tool(() => {
    input = "ˈhis-t(ə-)rē, -rē\nˈhis-t(ə-)rē, ˈhis-trē\nˈhis-tə-rē, ˈhis-tə-rē\n"
    expect run_command("clip -s respelling", input: input) == CommandResult {
      exit_code: 1,
      stdout: "ˈhis-t(ə-)rē, [? -rē]\nˈhis-t(ə-)rē, ˈhis-trē\nˈhis-tə-rē, [? ˈhis-tə-rē]\n",
      stderr: "variants: line 1: \"-rē\" only repeats the full form\n"
        + "variants: line 3: \"ˈhis-tə-rē\" only repeats the full form\n",
    }
  })
}

test "one new pronunciation is enough, even if another alternative gives it too" with scenarios {
  with_tool(() => {
    input = "ˈhis-tə-rē, -t(ə-)rē\nˈhis-tə-rē, ˈhis-trē, -trē\nˈhis-t(ə-)rē, ˈhis-trē\n"
    expect run_command("expand -s respelling", input: input)
      == CommandResult { stdout: "ˈhis-tə-rē, ˈhis-trē\n".repeat(3) }
  })
}

test "a lone consonant doesn't replace a whole syllable, in either command" with scenarios {
  with_tool(() => {
    input = "ˌɪn.kəmˈpliːt, -ŋ-\nˌʌn.bɪˈliːf, -m-\nˈəʊ.pən, -m, -pm\n"
      + "ˈsev.ən, -n\nˈteɪ.bəl, -bl̩\nˈɪm.pɔːt, -ˈ-\n"
    reason = "has no vowel, and is too little to replace a whole syllable where it fits best"
    expect run_command("expand -s ipa", input: input) == CommandResult {
      exit_code: 1,
      stdout: "ˌɪn.kəmˈpliːt, [? -ŋ-]\nˌʌn.bɪˈliːf, [? -m-]\nˈəʊ.pən, [? -m], ˈəʊ.pm\n"
        + "ˈsev.ən, ˈsev.n\nˈteɪ.bəl, ˈteɪ.bl̩\nˈɪm.pɔːt, ɪmˈpɔːt\n",
      stderr: "variants: line 1: \"-ŋ-\" {reason}\n"
        + "variants: line 2: \"-m-\" {reason}\n"
        + "variants: line 3: \"-m\" {reason}\n",
    }

    complete = "ˌɪn.kəmˈpliːt, -ŋ-, ˌɪŋ.kəmˈpliːt\nˈsev.ən, ˈsev.n\nˈsʌm.θɪŋ, ˈsʌm.m\n"
    expect run_command("clip -s ipa", input: complete) == CommandResult {
      exit_code: 1,
      stdout: "ˌɪn.kəmˈpliːt, [? -ŋ-], ˌɪŋ-\nˈsev.ən, -n\nˈsʌm.θɪŋ, ˈsʌm.m\n",
      stderr: "variants: line 1: \"-ŋ-\" {reason}\n",
    }
  })
}

test "a word's first consonant doesn't come out twice, in either command" with scenarios {
  with_tool(() => {
    input = "p(ə-)ˈlēs, -ˈplēz, -ˈlēz\n(ə-)ˈbau̇t, -ˈbüt\nˈin-t(ə-)rəst, -ˌtrest\n"
    stderr = "variants: line 1: \"-ˈplēz\" fits better with no hyphen in front, "
      + "where the word's first vowel is left out\n"
    expect run_command("expand -s respelling", input: input) == CommandResult {
      exit_code: 1,
      stdout: "pə-ˈlēs, ˈplēs, [? -ˈplēz], pə-ˈlēz\nə-ˈbau̇t, ˈbau̇t, ə-ˈbüt, ˈbüt\n"
        + "ˈin-tə-rəst, ˈin-trəst, ˈin-ˌtrest\n",
      stderr,
    }

    expect run_command("clip -s respelling", input: "p(ə-)ˈlēs, -ˈplēz, pə-ˈplēz")
      == CommandResult { exit_code: 1, stdout: "p(ə-)ˈlēs, [? -ˈplēz], pə-ˈplēz\n", stderr }
  })
}

table Sample | input: Str            | expanded: Str          | clipped: Str         | flags: Int {
  empty      | ""                    | ""                     | ""                   | 0
  blank      | " \t"                 | " \t"                  | " \t"                | 0
  complete   | "a, b\tˈaɪ.ðə,ˈiː.ðə" | "a, b\tˈaɪ.ðə, ˈiː.ðə" | "a, b\tˈaɪ.ðə, ˈiː-" | 0
  repeated   | "(h)wen, wen"         | "hwen, wen"            | "(h)wen, wen"        | 0
  no_forms   | "word\t"              | "word\t[? ]"           | "word\t[? ]"         | 1
  bad_first  | "q, wen"              | "[? q], [? wen]"       | "[? q], [? wen]"     | 1
  bad_others | "wen, -ən,"           | "wen, [? -ən], [? ]"   | "wen, [? -ən], [? ]" | 2
}

type Samples = List<Sample> where it.size <= 6

test "each line gives one line, and each flag one message with its line number" (
  samples: Samples,
  has_crlf: Bool,
) with scenarios {
  input = samples.map(sample => sample.input + if has_crlf { "\r\n" } else { "\n" }).join("")
  var flagged_lines = List<Text>()
  for index, sample in samples { flagged_lines.grow_by(sample.flags, " line {index + 1}") }

  with_tool(
    () => for command in ["expand", "clip"] {
      run = run_command("{command} -s ipa", input: input)
      lines =
        samples.map(sample => if command == "clip" { sample.clipped } else { sample.expanded })
      expect run.stdout == lines.map(line => "{line}\n").join("")
      expect run.stderr.lines().map(line => copy (line.split(':').get(1) else line))
        == flagged_lines
      expect run.exit_code == if flagged_lines.is_empty() { 0 } else { 1 }
    }
  )
}

test "an unknown symbol is named by its code point" with scenarios {
  with_tool(() => {
    expect run_command("expand -s ipa", input: "get").stderr
      == "variants: line 1: \"get\" has \"g\" (U+0067), which isn't in the table\n"
  })
}

test "a longer symbol doesn't part a letter from its diacritic" with scenarios {
  with_tool(() => {
    write_file("dental", "vowels a\nconsonants t ts s̪ ṣ\n")
    expect run_command("expand -s dental", input: "ats̪\natṣ\nats\nats̬\n") == CommandResult {
      exit_code: 1,
      stdout: "ats̪\natṣ\nats\n[? ats̬]\n",
      stderr: "variants: line 4: \"ats̬\" has \"s̬\" (U+0073 U+032C), which isn't in the table\n",
    }
  })
}

test "a garbled pattern isn't blamed on the table" with scenarios {
  with_tool(() => {
    expect run_command("expand -s ipa", input: "ˌmæɡ.əˈziːn, ˈ--(ˌ)-, ˈ---\n") == CommandResult {
      exit_code: 1,
      stdout: "ˌmæɡ.əˈziːn, [? ˈ--(ˌ)-], ˈmæɡ.ə.ziːn\n",
      stderr: "variants: line 1: \"ˈ--(ˌ)-\" isn't a stress pattern, "
        + "which has only hyphens, each with one stress mark before it at most\n",
    }
  })
}

test "each fault is reported, and a garbled pattern that comes first is a fragment" with scenarios {
  with_tool(() => {
    many = "ə" + "(t)".repeat(17)
    input = "ˈruːt, -ˈraʊt\nˈpliːs.mən, pə.liːs-\n(pə.)(kə.)li, sə-\n"
      + "wen, {many}, w(ɪn\nˈ--(ˌ)-, ˌmæɡ.əˈziːn\n"
    messages: List<Text> = [
      `1: "-ˈraʊt" has no place, as the full form has too few syllables for its hyphens`,
      `2: "pə.liːs-" replaces the primary stress, and doesn't show where it goes`,
      `3: "sə-" fits two places equally well: [pə]kə.li and [kə]li`,
      "4: \"{many}\" has too many optional parts to list every way of saying it",
      `4: "w(ɪn" has parentheses that are empty, nested or unmatched`,
      `5: "ˈ--(ˌ)-" comes first, so it has to be a full form`,
    ]
    expect run_command("expand -s ipa", input: input) == CommandResult {
      exit_code: 1,
      stdout: "ˈruːt, [? -ˈraʊt]\nˈpliːs.mən, [? pə.liːs-]\npə.kə.li, kə.li, pə.li, li, [? sə-]\n"
        + "wen, [? {many}], [? w(ɪn]\n[? ˈ--(ˌ)-], [? ˌmæɡ.əˈziːn]\n",
      stderr: messages.map(message => "variants: line {message}\n").join(""),
    }
  })
}

fn failure(message: Str) -> CommandResult {
  CommandResult { exit_code: 2, stderr: "variants: {message}\n" }
}

test "what can't be read stops the run" with scenarios {
  with_tool(() => {
    write_file("bad", "vowels a\nconsonants a\n")
    expect run_command("expand -s bad in") == failure("bad, line 2: \"a\" is listed twice")
    expect run_command("expand -s x in") == failure("\"x\": no such file or folder")
    expect run_command("expand -s ipa x") == failure("\"x\": no such file or folder")
    expect run_command("expand -s ipa", input: [0xff]) == failure("line 1 isn't UTF-8")
    expect run_command("expand in").exit_code == 2
  })
}

test "a reader that goes away ends the tool with 141" with scenarios {
  with_tool(() => {
    process = start_command("expand -s ipa in")
    process.close_output()
    expect process.wait_for_exit(1m) == 141
  })
}
