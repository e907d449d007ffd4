// These tests run the real main on a simulated machine.
import server/scenarios {
  CommandResult, check_all_or_nothing, read_file, read_file_bytes, run_command, write_file,
}
import ./archive
import ./samples

const menu = "Tea\tشَايٌ\nSeat 12A\t\u{200f}المقعد 12A\nTea, 5 AED\tشاي، ٥ دراهم\n"

fn with_tool(scene: fn()) {
  scenarios.run(main, autostart: false, files: [("menu", menu)], scene)
}

fn refusal(exit_code: Int, message: Str) -> CommandResult {
  CommandResult { exit_code, stderr: "pairpack: {message}\n" }
}

test "a file is packed, and comes back whole or a pair at a time" with scenarios {
  with_tool(() => {
    expect run_command("pack menu -o packed").exit_code == 0
    expect run_command("unpack packed") == CommandResult { stdout: menu }
    expect run_command("unpack packed -o again") == CommandResult {}
    expect read_file("again") == menu
    expect run_command("get packed 3 1")
      == CommandResult { stdout: "Tea, 5 AED\tشاي، ٥ دراهم\nTea\tشَايٌ\n" }
  })
}

// Packs the lines, the last of which has this ending, and asks for them all and then for some.
fn check_lines(lines: [Str], ending: Str, numbers: [Int]) {
  input = lines.join("\n") + ending
  write_file("lines", input)
  packed = run_command("pack lines -o packed")
  expect packed.exit_code == 0 and packed.stdout == "" and packed.stderr.contains("Saving")
  expect run_command("unpack packed") == CommandResult { stdout: input }
  expect run_command("get packed {numbers.map(number => "{number}").join(" ")}")
    == CommandResult { stdout: numbers.map(number => "{lines[number - 1]}\n").join("") }
}

test "a menu's numbers and codes come back as they were written" with scenarios {
  lines = [
    "Juice 330ml\tعصير 330 مل",
    "Perfume QAR45\tعطر ٤٥ ريال",
    "Bag 50x37x25cm\tحقيبة ٥٠ × ٣٧ × ٢٥ سم",
    "Earn 1,250 miles\tاكسب 1250 ميل",
    "Earn 1250000 miles\tاكسب ١٬٢٥٠٬٠٠٠ ميل",
    "Flight QR7, seat 12A\tالرحلة \u{200e}QR7، المقعد 12A",
  ]
  with_tool(() => {
    check_lines(lines, "\n", [5, 1, 3])
    check_lines(["Tea 3.5\tشاي ٣٫٥"], "\n", [1])
  })
}

test "so do odd zeros and separators, and numbers that disagree" with scenarios {
  lines = [
    "Water 0330ml\tماء ٣٣٠مل",
    "Rows 1,2,3 and 12,50\tالصفوف ١٢٣ و١٢٥٠",
    "QAR1,250.50\t\u{200f}١٢٥٠٫٥ ريال",
    "1,,250, ,007\t1٢5٠ ٬007٬",
    "Juice 330ml\tعصير 300 ml",
  ]
  with_tool(() => check_lines(lines, "", [5, 4]))
}

test "pairs can come from standard input" with scenarios {
  with_tool(() => {
    expect run_command("pack - -o packed", input: "Exit\tمخرج").exit_code == 0
    expect run_command("unpack packed") == CommandResult { stdout: "Exit\tمخرج" }
  })
}

test "each mistake has its message and its exit code, and writes nothing" with scenarios {
  with_tool(() => {
    expect run_command("pack menu -o packed").exit_code == 0
    write_file("cut", "PPK1 and no more")
    expect run_command("pack - -o new", input: "a\tb\nc\n")
      == refusal(1, "line 2 has no tab between its English and its Arabic")
    expect run_command("unpack menu -o new") == refusal(1, "that isn't a packed file")
    expect run_command("unpack cut -o new") == refusal(1, "the packed file is damaged")
    expect run_command("get packed 0") == refusal(1, "there's no pair 0: the file has 3")
    expect run_command("get packed 1 4") == refusal(1, "there's no pair 4: the file has 3")
    expect run_command("pack menu -o ./menu") == refusal(2, "the output would overwrite the input")
    expect run_command("unpack x") == refusal(2, "\"x\": no such file or folder")
    expect run_command("get packed").exit_code == 2
    expect read_file("new") is none and read_file("menu") == menu
  })
}

test "odd lines come back, and no refusal harms the file that has them" with scenarios {
  lines = ["\u{feff}Tea\tشَايٌ\r", "\t", "Gate 7\tالبوابة ٧\tnote", "\tمخرج"]
  with_tool(() => {
    check_lines(lines, "", [4, 2, 2, 1, 3])
    piped = run_command("pack - -o packed", input: lines.join("\n"))
    expect piped.exit_code == 0 and piped.stdout == ""
    expect piped.stderr.starts_with("4 pairs, 60 bytes")

    write_file("notes.txt", "Load this before Friday.\n")
    expect run_command("get packed 1 5") == refusal(1, "there's no pair 5: the file has 4")
    expect run_command("diff packed - -o -", input: "Tea\tشاي\n\nDates\tتمر\n")
      == refusal(1, "line 2 has no tab between its English and its Arabic")
    expect run_command("apply packed notes.txt -o -")
      == refusal(1, "notes.txt: that isn't an update")
    expect run_command("pack - -o packed") == refusal(1, "the text is empty")
    expect run_command("unpack packed -o ./packed")
      == refusal(2, "the output would overwrite the input")
    expect run_command("unpack packed") == CommandResult { stdout: lines.join("\n") }
  })
}

test "whatever fails, the packed file is the old one or the new one" with scenarios {
  with_tool(() => {
    write_file("packed", "old")
    check_all_or_nothing("pack menu -o packed")
  })
}

test "the reported total is the size of the file, and the saving is over a third" with scenarios {
  with_tool(() => {
    write_file("cabin", samples.file_of(samples.pairs(300)))
    lines =
      run_command("pack cabin -o packed").stderr.replace(",", "").lines().map(line => "{line}")
    size = (read_file_bytes("packed") else []).size
    separate = lines[2].words().last()?.to_int() else 0
    expect lines.count(line => line.ends_with(" {size}  written")) == 1
    expect lines[5].starts_with("Saving over separate coding: {separate - size} bytes")
    expect 3 * size < 2 * separate
  })
}

test "the reported model is the one in the file, and the rest is the pairs" with scenarios {
  with_tool(() => {
    write_file("cabin", samples.file_of(samples.pairs(100)))
    printed = run_command("pack cabin -o packed").stderr.replace(",", "")
    packed = read_file_bytes("packed") else []
    model_size = archive.parse(packed).model.size
    written = printed.lines().filter(line => line.ends_with("written"))
    expect written.flat_map(line => line.words().filter_map(word => word.to_int()))
      == [model_size, packed.size - model_size, packed.size]
  })
}

test "a changed byte anywhere makes both commands refuse, and print no text" with scenarios {
  with_tool(() => {
    expect run_command("pack menu -o packed").exit_code == 0
    packed = read_file_bytes("packed") else []
    for at in 4..packed.size {
      var damaged = copy packed
      damaged[at] ^= 0x10
      write_file("damaged", damaged)
      expect run_command("get damaged 1") == refusal(1, "the packed file is damaged")
      expect run_command("unpack damaged") == refusal(1, "the packed file is damaged")
    }
  })
}

const first_week = """
  Tea\tشاي
  Coffee 250ml\tقَهْوَة ٢٥٠ مل
  Grilled chicken\tدجاج مشوي
  Flight QR7\tالرحلة \u{200e}QR7
  Juice QAR12\tعصير ١٢ ريال

  """

const second_week = """
  Flight QR7\tالرحلة \u{200e}QR7
  Tea\tشاي
  Saffron karak\tكَرَك بالزعفران
  Coffee 250ml\tقَهْوَة ٢٥٠ مل
  Juice QAR15\tعصير ١٥ ريال
  Tea\tشاي
  """

const third_week = """
  Dates\tتمر
  Tea\tشاي
  Lamb machboos\tمجبوس لحم
  Juice QAR15\tعصير ١٥ ريال
  Flight QR7\tالرحلة \u{200e}QR7

  """

// Starts with four weeks' texts and packed files, from week1.tsv and week1.ppk on, and the updates
// between them: 1to2, 2to3 and 3to4.
fn with_season(scene: fn()) {
  with_tool(() => {
    write_file("week1.tsv", first_week)
    write_file("week2.tsv", second_week)
    write_file("week3.tsv", third_week)
    write_file("week4.tsv", "{third_week}Karak\tكرك\n")
    expect run_command("pack week1.tsv -o week1.ppk").exit_code == 0
    for week in 2..=4 {
      send("week{week - 1}.ppk", "week{week}.tsv", "{week - 1}to{week}", "week{week}.ppk")
    }

    scene()
  })
}

// Makes an update from a packed file to a text, and applies it by itself. Each is a file's name.
fn send(packed: Str, text: Str, update: Str, updated: Str) {
  expect run_command("diff {packed} {text} -o {update}").exit_code == 0
  expect run_command("apply {packed} {update} -o {updated}") == CommandResult {}
}

// Adds updates that skip a week or go back, such as 3to2. Each gives that week's very bytes.
fn add_updates(weeks: [(Int, Int)]) {
  for (from, to) in weeks {
    send("week{from}.ppk", "week{to}.tsv", "{from}to{to}", "again")
    expect bytes_in("again") == bytes_in("week{to}.ppk")
  }
}

fn bytes_in(name: Str) -> List<u8> { read_file_bytes(name) else panic("a file is missing") }

test "an update gives the new text, whole or a pair at a time" with scenarios {
  with_season(() => {
    expect run_command("unpack week2.ppk") == CommandResult { stdout: second_week }
    expect run_command("get week2.ppk 6 3 1") == CommandResult {
      stdout: "Tea\tشاي\nSaffron karak\tكَرَك بالزعفران\nFlight QR7\tالرحلة \u{200e}QR7\n",
    }
  })
}

test "diff reports its counts, and the sizes of the real files" with scenarios {
  with_season(() => {
    expect run_command("pack week2.tsv -o fresh.ppk").exit_code == 0
    expect run_command("diff week1.ppk week2.tsv -o again") == CommandResult {
      stderr: """
        6 pairs: 4 kept, 2 new, 2 dropped
        Update: {bytes_in("again").size} bytes, as changes
        File after it: {bytes_in("week2.ppk").size} bytes
        Packed afresh: {bytes_in("fresh.ppk").size} bytes

        """,
    }
  })
}

test "an update is refused the second time, and by a file that differs in one price"
    with scenarios {
  with_season(() => {
    expect run_command("apply week2.ppk 1to2 -o -")
      == refusal(1, "the packed file already has this update")

    write_file("other.tsv", first_week.replace("QAR12", "QAR13").replace("١٢", "١٣"))
    expect run_command("pack other.tsv -o other.ppk").exit_code == 0
    expect run_command("apply other.ppk 1to2 -o -")
      == refusal(1, "the update was made from a different packed file")
  })
}

test "either input of diff or apply can be standard input" with scenarios {
  with_season(() => {
    (command, second) = each(("diff", "week2.tsv"), ("apply", "1to2"))
    expect run_command("{command} week1.ppk {second} -o named").exit_code == 0
    expect run_command("{command} - {second} -o one", input: bytes_in("week1.ppk")).exit_code == 0
    expect run_command("{command} week1.ppk - -o other", input: bytes_in(second)).exit_code == 0
    expect bytes_in("one") == bytes_in("named") and bytes_in("other") == bytes_in("named")
  })
}

test "each mistake with an update has its message and its exit code, and writes nothing"
    with scenarios {
  with_season(() => {
    write_file("cut.ppk", bytes_in("week1.ppk")[..40])
    write_file("cut.update", bytes_in("1to2")[..40])
    not_packed = refusal(1, "that isn't a packed file")
    expect run_command("diff week1.ppk - -o new", input: "a\tb\nc\n")
      == refusal(1, "line 2 has no tab between its English and its Arabic")
    expect run_command("diff cut.ppk week2.tsv -o new") == refusal(1, "the packed file is damaged")
    expect run_command("apply cut.ppk 1to2 -o new") == refusal(1, "the packed file is damaged")
    expect run_command("apply week1.ppk cut.update -o new")
      == refusal(1, "cut.update: the update is damaged")
    expect run_command("apply week1.ppk week1.ppk -o new")
      == refusal(1, "week1.ppk: that isn't an update")
    expect run_command("apply 1to2 week1.ppk -o new") == not_packed
    expect run_command("diff 1to2 week2.tsv -o new") == not_packed
    expect run_command("unpack 1to2 -o new") == not_packed
    expect run_command("get 1to2 1") == not_packed
    expect read_file_bytes("new") is none
  })
}

test "diff and apply need an output that's neither input, and two inputs" with scenarios {
  with_season(() => {
    (command, second) = each(("diff", "week2.tsv"), ("apply", "1to2"))
    expect run_command("{command} week1.ppk {second}").exit_code == 2
    expect run_command("{command} - - -o new")
      == refusal(2, "both inputs can't come from one stream")
    for input in ["week1.ppk", second] {
      before = bytes_in(input)
      expect run_command("{command} week1.ppk {second} -o ./{input}")
        == refusal(2, "the output would overwrite the input")
      expect bytes_in(input) == before
    }
  })
}

test "whatever fails, the output of diff or apply is the old one or the new one" with scenarios {
  with_season(() => {
    write_file("out", "old")
    check_all_or_nothing(each("diff week1.ppk week2.tsv -o out", "apply week1.ppk 1to2 -o out"))
  })
}

test "an aircraft catches up from either week, with the updates in any order" with scenarios {
  with_season(() => {
    write_file("spare", bytes_in("1to2"))  // This name sorts after the next week's.
    for packed in ["week1.ppk", "week2.ppk"] {
      for updates in ["1to2 2to3", "2to3 spare", "2to3 1to2 ./2to3 1to2", "2to3 -"] {
        write_file("new", "old")
        expect run_command("apply {packed} {updates} -o new", input: bytes_in("1to2"))
          == CommandResult {}
        expect bytes_in("new") == bytes_in("week3.ppk")
      }
    }

    expect run_command("unpack new") == CommandResult { stdout: third_week }
    expect run_command("apply week1.ppk 1to2 1to2 -o new") == CommandResult {}
    expect bytes_in("new") == bytes_in("week2.ppk")
  })
}

test "each reason not to catch up has its message, and writes nothing" with scenarios {
  with_season(() => {
    add_updates([(4, 3)])
    send("week2.ppk", "menu", "draft", "draft.ppk")
    write_file("لحم", bytes_in("1to2")[..30])
    for (inputs, message) in [
      ("week3.ppk 2to3 ./لحم", "./لحم: the update is damaged"),
      ("week1.ppk 1to2 2to3 menu", "menu: that isn't an update"),
      ("week1.ppk 1to2 -", "-: that isn't an update"),
      ("week1.ppk 1to2 3to4", "an update is for a different packed file, or a week is missing"),
      ("week1.ppk 1to2 2to3 draft", "the updates part ways, and end with different packed files"),
      ("week3.ppk 2to3 1to2", "the packed file already has all of these updates"),
      ("week4.ppk 3to4 4to3", "the updates go in a circle, so they can't show which week is last"),
    ] {
      expect run_command("apply {inputs} -o -") == refusal(1, message)
      expect run_command("apply {inputs} -o new") == refusal(1, message)
    }

    expect read_file_bytes("new") is none
  })
}

test "apply needs an update, takes one dash, and keeps its output off every update" with scenarios {
  with_season(() => {
    before = bytes_in("2to3")
    expect run_command("apply week1.ppk -o new").exit_code == 2
    expect run_command("apply week1.ppk - 1to2 - -o new")
      == refusal(2, "both inputs can't come from one stream")
    expect run_command("apply week1.ppk 1to2 x -o new")
      == refusal(2, "\"x\": no such file or folder")
    expect run_command("apply week1.ppk 1to2 2to3 -o ./2to3")
      == refusal(2, "the output would overwrite the input")
    expect read_file_bytes("new") is none and bytes_in("2to3") == before
  })
}

test "whatever fails, catching up leaves the old output or the finished one" with scenarios {
  with_season(() => {
    write_file("out", "old")
    check_all_or_nothing("apply week1.ppk 2to3 1to2 -o out")
  })
}

test "updates that end in a circle never put an old menu on board" with scenarios {
  with_season(() => {
    add_updates([(3, 2), (4, 2), (2, 4)])
    for inputs in [
      "week3.ppk 1to2 2to3 3to2 ./2to3 ./1to2",
      "week2.ppk 1to2 2to3 3to4 4to2 2to4",
      "week4.ppk 1to2 2to3 3to4 4to2 2to4",
      "week1.ppk 1to2 2to3 3to2",
    ] {
      applied = run_command("apply {inputs} -o new")
      expect applied.exit_code == 1 and applied.stderr.contains("circle")
      expect read_file_bytes("new") is none
    }
  })
}

test "an aircraft that's behind in a circle isn't told that it's done" with scenarios {
  with_season(() => {
    add_updates([(3, 2)])
    message = run_command("apply week3.ppk 2to3 3to2 -o new").stderr
    expect message.contains("circle")
    expect not message.contains("already") and not message.contains("different")
  })
}

test "a two-week update doesn't lock out an aircraft that's between its weeks" with scenarios {
  with_season(() => {
    add_updates([(1, 3)])
    for (updates, latest) in [
      ("1to3 2to3 1to2", "week3.ppk"),
      ("1to2 2to3 3to4 1to3", "week4.ppk"),
    ] {
      expect run_command("apply week2.ppk {updates} -o new") == CommandResult {}
      expect bytes_in("new") == bytes_in(latest)
    }
  })
}

// Gives the text to pack and to diff, named and piped, and expects each to leave its output alone.
fn check_refused_text(text: [u8], message: Str) {
  write_file("text", text)
  write_file("out", "old")
  for command in ["pack text", "pack -", "diff week1.ppk text", "diff week1.ppk -"] {
    for out in ["out", "new", "-"] {
      expect run_command("{command} -o {out}", input: text) == refusal(1, message)
    }
  }

  expect read_file("out") == "old" and read_file_bytes("new") is none
  expect run_command("diff 1to2 text -o new") == refusal(1, "that isn't a packed file")
}

test "an empty text is refused, but a lone tab is a pair" with scenarios {
  with_season(() => {
    check_refused_text("", "the text is empty")
    check_lines(["\t"], "", [1])
    write_file("tab", "\t")
    send("week1.ppk", "tab", "update", "updated")
    expect run_command("unpack updated") == CommandResult { stdout: "\t" }
  })
}

test "a spreadsheet's Unicode text is refused, with its last line break or without" with scenarios {
  text = samples.utf16("Tea\tشاي\r\nCoffee\tقهوة\r\nDates\tتمر{each("", "\r\n")}")
  with_season(() => check_refused_text(text, "the text is in UTF-16, so save it as UTF-8"))
}
