// These tests run the real main on a simulated machine.
import file_details
import shlex
import server/scenarios { CommandResult, main_host, read_file, run_command, write_file }
import ./samples { rosa_and_joe, rosa_and_joe_file, rosa_and_kit_file }

const two_people = "Rosa, 1951, 7:123.5\nKit, 2016, 7:119\n"

fn with_tool(scene: fn()) {
  scenarios.run(main, autostart: false, files: [("family", two_people)], scene)
}

fn refusal(message: Str) -> CommandResult {
  CommandResult { exit_code: 2, stderr: "seven: {message}\n" }
}

test "draws a family from a file or from standard input, and prints or saves it" with scenarios {
  svg = picture.draw(family_file.parse(two_people), 7)
  with_tool(() => {
    expect run_command("family") == CommandResult { stdout: svg }
    expect run_command("- -o party.svg", input: two_people) == CommandResult {}
    expect read_file("party.svg") == svg
  })
}

test "invents a family if there's none" with scenarios {
  svg = picture.draw(invented.family_of(3), 3)
  with_tool(() => {
    expect run_command("--seed 3") == CommandResult { stdout: svg }
  })
}

test "--inches changes every height that's shown, and nothing else" with scenarios {
  in_centimeters = picture.draw(family_file.parse(two_people), 7)
  svg = in_centimeters
    .replace("123.5 cm", "4&#39; 0⅝&quot;")
    .replace("119.0 cm", "3&#39; 10⅞&quot;")
  expect svg.count("0⅝") == 3 and not svg.contains(" cm")
  with_tool(() => {
    expect run_command("family --inches") == CommandResult { stdout: svg }
  })
}

test "refuses bad input, and writes nothing" with scenarios {
  with_tool(() => {
    expect run_command("absent") == refusal("\"absent\": no such file or folder")
    expect run_command("- -o party.svg", input: "Rosa, 1951, 7:1.2cm")
      == refusal("line 1: \"7:1.2cm\": a height has to be from 30 to 275 cm")
    expect run_command("-", input: "") == refusal("there's nobody in this family")
    write_file("binary", [u8(255)])
    expect run_command("binary") == refusal("the family isn't UTF-8 text")
    expect run_command("family -o family")
      == refusal("the picture would overwrite the family's file")
    expect read_file("family") == two_people and read_file("party.svg") is none
  })
}

test "a forgotten `in` is refused, and a short height with a unit is believed" with scenarios {
  with_tool(() => {
    for family in [
      "Kit, 2017, 6:46in 7:49.5 8:51in\n",
      "Rosa, 1951, 1:37.5 7:60.8\nKit, 2017, 1:76 7:60.7\n",
      "Kit, 2017, 1:37.4",
      "Kit, 2017, 1:29",
    ] {
      result = run_command("- -o party.svg", input: family)
      expect result.exit_code == 2 and result.stderr.contains("write `in` or `cm`")
      expect read_file("party.svg") is none
    }

    believed = "Grandma Margaret, 1946, 1:37.5 7:60.8, dress\nGrandpa William, 1944, 6:46in 7:49.5cm 8:51in\n"
    expect run_command("- -o party.svg", input: believed) == CommandResult {}
  })
}

test "a refusal quotes the word that's wrong" with scenarios {
  with_tool(() => {
    needs_unit = "that's very short for this age, so write `in` or `cm` after it"
    expect run_command("-", input: "Kit, 2017, 6:46in 7:49.5 8:51in\n")
      == refusal("line 1: \"7:49.5\": {needs_unit}")
    expect run_command("-", input: "Rosa, 1951, 1:37.5 7:60.8\nKit, 2017, 1:76 7:60.7\n")
      == refusal("line 2: \"7:60.7\": {needs_unit}")
    expect run_command("- -o party.svg", input: "Rosa, 1951, 7y6m:62.3\nKit, 2017, 7y6m:62.2\n")
      == refusal("line 2: \"7y6m:62.2\": {needs_unit}")
    expect run_command("-", input: "Rosa, 1951, 5:109 6:115 7:121 6:127.5 9:133\n")
      == refusal("line 1: \"6:127.5\": there are two heights for one age")
    expect run_command("-", input: "Rosa, l951, 7:121\n") == refusal(
      "line 1: \"l951\": expected a birth year from 1 to 9999, or a date like 1951-03-14"
    )
    expect run_command("-", input: "Rosa, 1951, 7:4'1\n") == refusal(
      "line 1: \"7:4'1\": expected AGE:HEIGHT, as in 7:123.5 or 7:48in, or the word dress"
    )
    expect run_command("- -o party.svg", input: "Joe, 1952, 7:3ft11-15/16in 12:4ft12in\n")
      == refusal("line 1: \"12:4ft12in\": {family_file.WordProblem.bad_inches.message}")
  })
}

test "two files with byte order marks can be joined" with scenarios {
  svg = picture.draw(family_file.parse("Ann, 1950, 7:120\nCy, 1980, 7:119\n"), 7)
  with_tool(() => {
    for joined in [
      "\u{feff}Ann, 1950, 7:120\n\u{feff}# Bo, 1951, 7:121\nCy, 1980, 7:119\n",
      "\u{feff}Ann, 1950, 7:120\r\n\u{feff}# The other side\r\n\u{feff}\r\n\u{feff}\u{feff}Cy, 1980, 7:119\r\n",
    ] {
      expect run_command("- -o party.svg", input: joined) == CommandResult {}
      expect read_file("party.svg") == svg
    }

    mistaken = "\u{feff}Ann, 1950, 7:120\n\u{feff}# The other side\nCy, 1980, 7:119 19:180\n"
    expect run_command("- -o party.svg", input: mistaken)
      == refusal("line 3: \"19:180\": an age has to be from exactly 1 to exactly 18")
  })
}

test "a doorframe is copied as it's written" with scenarios {
  rosa_and_leap = "Rosa, 1951-03-14, 1958-02-28:4ft 7y0m:4'0-3/8\" 7y1m:49\" 8:4ft2.5in 9:52-1/2in 13:5'\nLeap, 2016-02-29, 2017-02-28:76 2034-03-14:170\n"
  with_tool(() => {
    expect run_command("- --inches -o party.svg", input: rosa_and_kit_file) == CommandResult {}
    expect run_command("- -o party.svg", input: rosa_and_leap) == CommandResult {}
  })
}

test "a date that can't be a mark's is refused" with scenarios {
  mistakes: List<(Str, Str, family_file.WordProblem)> = [
    ("Rosa, 1951-03-14, 7:120", "1958-03-01:121", :repeated_age),
    ("Leap, 2016-02-29, 2017-02-28:76", "2034-03-15:170", :age_out_of_range),
    ("Rosa, 1951, 6:115", "1958-08-20:125", :needs_birth_date),
    ("Rosa, 1951-03-14, 1956-02-29:109", "1959-02-29:127", :bad_date),
  ]
  with_tool(() => {
    for (start, word, problem) in mistakes {
      expect run_command("- -o party.svg", input: "{start} {word}\n")
        == refusal("line 1: \"{word}\": {problem.message}")
      expect read_file("party.svg") is none
    }
  })
}

fn has_opening(svg: Str, millimeters: Int) -> Bool {
  svg.contains(" 0V-{millimeters}h820V0Z' fill='#fbe6a8'")
}

test "--door draws the opening that high, in centimeters unless it has a unit" with scenarios {
  (options, door, unit): (Str, Height, Unit) = each(
    ("--door 183", 1830, :centimeters),
    ("--door 6\\'6\\\" --inches", 1981, :inches),
    ("--inches --door 165", 1650, :inches),
    ("--door 122", 1220, :centimeters),
  )
  svg = picture.draw(rosa_and_joe(), 7, unit, door)
  expect has_opening(svg, door)
  with_tool(() => {
    expect run_command("- {options} -o party.svg", input: rosa_and_joe_file) == CommandResult {}
    expect read_file("party.svg") == svg
  })
}

test "--door doesn't change who's invented" with scenarios {
  svg = picture.draw(invented.family_of(3), 3, door: 2750)
  expect has_opening(svg, 2750)
  with_tool(() => {
    expect run_command("--seed 3 --door 275cm -o party.svg") == CommandResult {}
    expect read_file("party.svg") == svg
  })
}

test "a door that isn't a height is quoted as it was typed, and nothing is drawn" with scenarios {
  expected = "expected a height from 30 to 275 cm, like 198, 78in or 6ft6in"
  words = [
    "275.1", "6ft12in", "198mm", "29.9", "109in", "-198", "-tall", "", "cm", "6'6", "6ft6\"",
    "6' 6\"", "198,1", "7:198", "nan", "inf", "1E300",
  ]
  with_tool(() => {
    for word in words {
      for output in ["", "-o party.svg"] {
        expect run_command("- {shlex.join(["--door", word])} {output}", input: rosa_and_joe_file)
          == refusal("--door \"{word}\": {expected}")
      }
    }

    expect run_command("--door '19\n8'") == refusal("--door \"19\\x0a8\": {expected}")
    expect read_file("party.svg") is none
  })
}

fn too_low(word: Str, least: Str) -> CommandResult {
  refusal("--door \"{word}\": that's too low for this family, who need {least} cm to get through")
}

test "a door that's too low is refused, with the lowest that would do" with scenarios {
  with_tool(() => {
    write_file("old.svg", "<svg/>")
    for output in ["", "-o party.svg", "-o old.svg"] {
      for word in ["30", "121.9", "4ft"] {
        expect run_command("- --door {word} {output}", input: rosa_and_joe_file)
          == too_low(word, "122.0")
      }
    }

    expect run_command("- --door 275", input: "Ann, 1950, 1:275") == too_low("275", "414.8")
    expect read_file("party.svg") is none and read_file("old.svg") == "<svg/>"
  })
}

test "--help describes --door" with scenarios {
  with_tool(() => {
    help = run_command("--help").stdout
    expect help.contains("--door HEIGHT") and help.contains("from 30 to 275 cm")
  })
}

fn not_a_picture(name: Str) -> CommandResult {
  refusal("\"{name}\" isn't a picture, so it wasn't replaced")
}

test "a file of heights isn't replaced, even if the family comes from elsewhere" with scenarios {
  heights = "Rosa, 1951, 2:86 7:123.5\n"
  with_tool(() => {
    write_file("family.txt", heights)
    expect run_command("-o family.txt") == not_a_picture("family.txt")
    expect run_command("- -o family.txt", input: heights) == not_a_picture("family.txt")
    expect read_file("family.txt") == heights
    expect run_command("family.txt -o party.svg") == CommandResult {}
  })
}

test "only an empty file or a picture is replaced, whatever it's called" with scenarios {
  set_time_limit(120s)
  replaceable = ["", "<svg", "<svg xmlns='http://www.w3.org/2000/svg'/>\n"]
  others = ["\n", "<sv", "<svG>", " <svg>", "\u{feff}<svg>", "<?xml?><svg>", "\u{0}".repeat(9)]
  contents = each(replaceable[..] + others)
  source = each("", "family", "-")
  name = each("old.svg", "old.txt")
  with_tool(() => {
    write_file(name, contents)
    result = run_command("{source} -o {name}", input: two_people)
    if replaceable.has(contents) {
      expect result == CommandResult {}
      expect read_file(name) is some(saved) and saved.ends_with("</svg>\n")
    } else {
      expect result == not_a_picture(name) and read_file(name) == contents
    }
  })
}

test "a file that can't be read is left alone, though it could be replaced" with scenarios {
  contents = each(two_people, "<svg/>")
  with_tool(() => {
    write_file("unreadable", contents)
    main_host().edit_disk(disk => {
      with Fs, Disk, FileInfo, FileControl = edit disk { file_details.chmod("unreadable", 0o200) }
    })

    expect run_command("-o unreadable")
      == CommandResult { exit_code: 1, stderr: "seven: \"unreadable\": access is denied\n" }
    expect read_file("unreadable") == contents
  })
}

test "says so if the picture can't be saved" with scenarios {
  with_tool(() => {
    expect run_command("family -o absent/party.svg") == CommandResult {
      exit_code: 1,
      stderr: "seven: \"absent/party.svg\": no such file or folder\n",
    }
  })
}

test "refuses a bad option, and draws nothing" with scenarios {
  with_tool(() => {
    result = run_command(each("--seed soon", "--tall", "family family"))
    expect result.exit_code == 2 and result.stdout.is_empty() and not result.stderr.is_empty()
  })
}

test "an output that can't even be looked at isn't the family's fault" with scenarios {
  name = "x".repeat(300)
  with_tool(() => {
    expect run_command("family -o {name}") == CommandResult {
      exit_code: 1,
      stderr: "seven: \"{name}\": the path or the operation is invalid\n",
    }
  })
}

// Paths that can't be read or written, each for a reason of its own.
fn unusable_paths() -> List<Text> {
  write_file("folder/inside", "")
  write_file("locked", two_people)
  main_host().edit_disk(disk => { disk.denied = ["locked"] })
  ["absent/file", "family/file", "family/", "folder", "locked", "x".repeat(300)]
}

test "whatever is wrong with the output, the exit code is 1" with scenarios {
  with_tool(() => {
    for path in unusable_paths() {
      for source in ["", "family", "-"] {
        result = run_command("{source} -o {path}", input: two_people)
        expect result.exit_code == 1 and result.stderr.starts_with("seven: \"{path}\": ")
      }
    }
  })
}

test "whatever is wrong with the family's file, the exit code is 2" with scenarios {
  with_tool(() => {
    write_file("old.svg", "old")
    for path in unusable_paths() {
      for output in ["", "-o new.svg", "-o old.svg"] {
        result = run_command("{path} {output}")
        expect result.exit_code == 2 and result.stderr.starts_with("seven: \"{path}\": ")
        expect result.stdout.is_empty()
      }
    }

    expect read_file("old.svg") == "old" and read_file("new.svg") is none
  })
}
