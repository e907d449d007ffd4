import ./formats { Format }

test "changes read back" (
  ends_with_newline: Bool,
  runs: List<(Origin, u32, u32)>,
  added: List<List<u8>>,
) {
  changes = Changes {
    ends_with_newline,
    runs: runs.map(((origin, start, size)) => Run { origin, start, size }),
    added: added.map(record => record[..]),
  }

  bytes = changes.bytes()
  expect parse(bytes) == changes
}

fn file_with(records: [[u8]], format: Format, ends_with_newline: Bool) -> List<u8> {
  Archive { format, ends_with_newline, model: "model", records }.bytes()
}

test "the result has the old file's model and format, and the runs' records" {
  format = each(Format.all)
  before = file_with(["one", "two", "three"], format, true)
  changes = Changes {
    ends_with_newline: false,
    runs: [
      Run { origin: :kept, start: 1, size: 2 },
      Run { origin: :added, start: 0, size: 1 },
      Run { origin: :kept, start: 1, size: 1 },
    ],
    added: ["four"],
  }

  expect changes.apply(archive.parse(before))
    == file_with(["two", "three", "four", "two"], format, false)
}

test "a run that goes past the last record is refused" {
  before = file_with(["one"], :ppk2, true)
  (start, size) = each((0, 2), (1, 1), (1 << 56, 1 << 56))
  run = Run { origin: each(Origin.all), start, size }
  changes = Changes { ends_with_newline: true, runs: [run], added: ["two"] }
  expect changes.apply(archive.parse(before)) fails Damaged {}
}

test "any bytes at all are refused or read as runs, with no crash" (bytes: List<u8>) {
  _ = decode_runs(bytes) catch Damaged(_) { return }
}
