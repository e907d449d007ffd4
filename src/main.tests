// These tests run the real main on a simulated machine.
import server/scenarios {
  CommandResult, check_all_or_nothing, read_file, read_file_bytes, run_command, write_file,
}
import ./archive
import ./samples

const menu = "Tea\tشَايٌ\nSeat 12A\t\u{200f}المقعد 12A\nTea, 5 AED\tشاي، ٥ دراهم\n"

fn with_tool(scene: fn()) {
  scenarios.run(main, autostart: false, files: [("menu", menu)], scene)
}

fn refusal(exit_code: Int, message: Str) -> CommandResult {
  CommandResult { exit_code, stderr: "pairpack: {message}\n" }
}

test "a file is packed, and comes back whole or a pair at a time" with scenarios {
  with_tool(() => {
    expect run_command("pack menu -o packed").exit_code == 0
    expect run_command("unpack packed") == CommandResult { stdout: menu }
    expect run_command("unpack packed -o again") == CommandResult {}
    expect read_file("again") == menu
    expect run_command("get packed 3 1")
      == CommandResult { stdout: "Tea, 5 AED\tشاي، ٥ دراهم\nTea\tشَايٌ\n" }
  })
}

// Packs the lines, the last of which has this ending, and asks for them all and then for some.
fn check_lines(lines: [Str], ending: Str, numbers: [Int]) {
  input = lines.join("\n") + ending
  write_file("lines", input)
  packed = run_command("pack lines -o packed")
  expect packed.exit_code == 0 and packed.stdout == "" and packed.stderr.contains("Saving")
  expect run_command("unpack packed") == CommandResult { stdout: input }
  expect run_command("get packed {numbers.map(number => "{number}").join(" ")}")
    == CommandResult { stdout: numbers.map(number => "{lines[number - 1]}\n").join("") }
}

test "a menu's numbers and codes come back as they were written" with scenarios {
  lines = [
    "Juice 330ml\tعصير 330 مل",
    "Perfume QAR45\tعطر ٤٥ ريال",
    "Bag 50x37x25cm\tحقيبة ٥٠ × ٣٧ × ٢٥ سم",
    "Earn 1,250 miles\tاكسب 1250 ميل",
    "Earn 1250000 miles\tاكسب ١٬٢٥٠٬٠٠٠ ميل",
    "Flight QR7, seat 12A\tالرحلة \u{200e}QR7، المقعد 12A",
  ]
  with_tool(() => {
    check_lines(lines, "\n", [5, 1, 3])
    check_lines(["Tea 3.5\tشاي ٣٫٥"], "\n", [1])
  })
}

test "so do odd zeros and separators, and numbers that disagree" with scenarios {
  lines = [
    "Water 0330ml\tماء ٣٣٠مل",
    "Rows 1,2,3 and 12,50\tالصفوف ١٢٣ و١٢٥٠",
    "QAR1,250.50\t\u{200f}١٢٥٠٫٥ ريال",
    "1,,250, ,007\t1٢5٠ ٬007٬",
    "Juice 330ml\tعصير 300 ml",
  ]
  with_tool(() => check_lines(lines, "", [5, 4]))
}

test "pairs can come from standard input" with scenarios {
  with_tool(() => {
    expect run_command("pack - -o packed", input: "Exit\tمخرج").exit_code == 0
    expect run_command("unpack packed") == CommandResult { stdout: "Exit\tمخرج" }
  })
}

test "each mistake has its message and its exit code, and writes nothing" with scenarios {
  with_tool(() => {
    expect run_command("pack menu -o packed").exit_code == 0
    write_file("cut", "PPK1 and no more")
    expect run_command("pack - -o new", input: "a\tb\nc\n")
      == refusal(1, "line 2 has no tab between its English and its Arabic")
    expect run_command("unpack menu -o new") == refusal(1, "that isn't a packed file")
    expect run_command("unpack cut -o new") == refusal(1, "the packed file is damaged")
    expect run_command("get packed 0") == refusal(1, "there's no pair 0: the file has 3")
    expect run_command("get packed 1 4") == refusal(1, "there's no pair 4: the file has 3")
    expect run_command("pack menu -o ./menu") == refusal(2, "the output would overwrite the input")
    expect run_command("unpack x") == refusal(2, "\"x\": no such file or folder")
    expect run_command("get packed").exit_code == 2
    expect read_file("new") is none and read_file("menu") == menu
  })
}

test "whatever fails, the packed file is the old one or the new one" with scenarios {
  with_tool(() => {
    write_file("packed", "old")
    check_all_or_nothing("pack menu -o packed")
  })
}

test "the reported total is the size of the file, and the saving is over a third" with scenarios {
  with_tool(() => {
    write_file("cabin", samples.file_of(samples.pairs(300)))
    lines =
      run_command("pack cabin -o packed").stderr.replace(",", "").lines().map(line => "{line}")
    size = (read_file_bytes("packed") else []).size
    separate = lines[2].words().last()?.to_int() else 0
    expect lines.count(line => line.ends_with(" {size}  written")) == 1
    expect lines[5].starts_with("Saving over separate coding: {separate - size} bytes")
    expect 3 * size < 2 * separate
  })
}

test "the reported model is the one in the file, and the rest is the pairs" with scenarios {
  with_tool(() => {
    write_file("cabin", samples.file_of(samples.pairs(100)))
    printed = run_command("pack cabin -o packed").stderr.replace(",", "")
    packed = read_file_bytes("packed") else []
    model_size = archive.parse(packed).model.size
    written = printed.lines().filter(line => line.ends_with("written"))
    expect written.flat_map(line => line.words().filter_map(word => word.to_int()))
      == [model_size, packed.size - model_size, packed.size]
  })
}

test "a changed byte anywhere makes both commands refuse, and print no text" with scenarios {
  with_tool(() => {
    expect run_command("pack menu -o packed").exit_code == 0
    packed = read_file_bytes("packed") else []
    for at in 4..packed.size {
      var damaged = copy packed
      damaged[at] ^= 0x10
      write_file("damaged", damaged)
      expect run_command("get damaged 1") == refusal(1, "the packed file is damaged")
      expect run_command("unpack damaged") == refusal(1, "the packed file is damaged")
    }
  })
}
