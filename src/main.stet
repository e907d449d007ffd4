// pairpack: packs pairs of English and Arabic texts. Only this file touches files or streams.
import cli
import io
import ./archive
import ./corpus
import ./history
import ./packer
import ./range
import ./report
import ./season { Sent }
import ./updater

// Packs pairs of English and Arabic texts, using each language to predict the other.
data Options { command: Command }

type Command =
  | pack(pairs: cli.FileOrDash, PackOptions)  // pack lines of English, a tab and Arabic
  | unpack(packed: cli.FileOrDash, UnpackOptions)  // restore the whole file
  | get(packed: cli.FileOrDash, numbers: Numbers)  // print single pairs, counting from 1
  | diff(packed: cli.FileOrDash, pairs: cli.FileOrDash, DiffOptions)  // make an update to new pairs
  // apply updates, named in any order
  | apply(packed: cli.FileOrDash, updates: Updates, ApplyOptions)

data PackOptions {
  out: cli.FileOrDash,  // where to write the packed file
}

data UnpackOptions {
  out: cli.FileOrDash?,  // where to write the pairs, in place of standard output
}

data DiffOptions {
  out: cli.FileOrDash,  // where to write the update
}

data ApplyOptions {
  out: cli.FileOrDash,  // where to write the packed file
}

type Numbers = List<Int> where it.size > 0

type Updates = List<cli.FileOrDash> where it.size > 0

Options is cli.Cli { command as "COMMAND" }
PackOptions is cli.Cli { out as "-o --out FILE" }
UnpackOptions is cli.Cli { out as "-o --out FILE" }
DiffOptions is cli.Cli { out as "-o --out FILE" }
ApplyOptions is cli.Cli { out as "-o --out FILE" }

type Misuse = output_is_input | inputs_share_stream

Misuse is Shown {
  fn text(self) -> LogLine {
    match self {
      :output_is_input => "the output would overwrite the input"
      :inputs_share_stream => "both inputs can't come from one stream"
    }
  }
}

fn run(command: Command) {
  match command {
    :pack(pairs, options) => {
      out = options.out.path()
      pack_to(out, read_input(pairs, out))
    }
    :unpack(packed, options) => {
      out = if options.out is some(file) { file.path() } else { none }
      write(out, packer.unpack(read_input(packed, out)))
    }
    :get(packed, numbers) => write(none, packer.get(read_input(packed, none), numbers))
    :diff(packed, pairs, options) => {
      out = options.out.path()
      refuse_shared_stream([packed, pairs])
      diff_to(out, read_input(packed, out), read_input(pairs, out))
    }
    :apply(packed, updates, options) => {
      out = options.out.path()
      refuse_shared_stream([packed] + updates)
      on_board = read_input(packed, out)
      received = updates.map(file => Sent { bytes: read_input(file, out), name: file.text() })
      apply_to(out, on_board, received)
    }
  }
}

fn pack_to(out: Path?, input: [u8]) {
  // Nothing is written that wouldn't give the input back.
  claim before write(_, bytes) { packer.holds(bytes, input) }
  claim never uses files except [write]
  claim never uses Stdout except [write]

  // What's written never leaves the menu without a pair.
  claim before write(_, _) { corpus.lines_of(input).size > 0 }

  // It succeeds only if it has written to the output that was asked for, and made the report.
  claim before write(to, _) { to == out }
  claim if succeeds { write returned _ and report.of_pack returned _ }

  // The report is about this input, and the file that was written is the smallest of those in it.
  claim before report.of_pack(packings, input_size) {
    packings.is_truthful(input)
      and packings.pair_count == corpus.lines_of(input).size
      and input_size == input.size
      and last write(_, bytes) returned _
      and bytes == packings.best().bytes
  }

  packings = packer.pack(input)
  write(out, packings.best().bytes)
  io.print_error(report.of_pack(packings, input.size))
}

fn diff_to(out: Path?, packed: [u8], input: [u8]) {
  // Nothing is written that wouldn't turn the packed file into one that gives the input back.
  claim before write(to, bytes) { to == out and updater.leads_to(packed, bytes, input) }
  claim never uses files except [write]
  claim never uses Stdout except [write]
  claim if succeeds { write returned _ and report.of_diff returned _ }

  // What's written never leaves the menu without a pair.
  claim before write(_, _) { corpus.lines_of(input).size > 0 }

  // The update that was written is the smaller of those that the report is made from.
  claim before report.of_diff(reported) {
    last write(_, bytes) returned _ and bytes == reported.best().bytes
  }

  diff = updater.diff(packed, input)
  write(out, diff.best().bytes)
  io.print_error(report.of_diff(diff))
}

fn apply_to(out: Path?, packed: [u8], updates: [Sent]) {
  // Nothing is written if the updates are refused, and no file from part way through them.
  claim before write(to, bytes) {
    to == out and season.catch_up(packed, updates) returns updated and bytes == updated
  }

  claim never uses files except [write]
  claim never uses Stdout except [write]
  claim if succeeds { write returned _ }

  write(out, season.catch_up(packed, updates))
}

// The first would use up a stream that they shared, and the second would pass for an empty file.
fn refuse_shared_stream(inputs: [cli.FileOrDash]) {
  if inputs.count(input => input.path() is none) > 1 { fail Misuse.inputs_share_stream }
  for at, first in inputs {
    if file_at(first.path(), "/dev/stdin") is some(one) and one.kind is :pipe | :socket {
      for second in inputs[at + 1..] {
        other = file_at(second.path(), "/dev/stdin") else continue
        if one.is_same_file(other) { fail Misuse.inputs_share_stream }
      }
    }
  }
}

fn read_input(input: cli.FileOrDash, out: Path?) -> List<u8> {
  // One terminal or socket can be both, since writing to it doesn't change what was read.
  if file_at(input.path(), "/dev/stdin") is some(from)
      and from.kind == :file
      and file_at(out, "/dev/stdout") is some(to)
      and from.is_same_file(to) {
    fail Misuse.output_is_input
  }

  io.reader_or_stdin(input.path()).read_all()
}

// What a path leads to, or if there's none, what the stream that's used in its place does.
fn file_at(path: Path?, stream: Path) -> io.Stat? {
  if path is some(named) { return io.stat(named) }

  // A stream is open already, and works even on a system where it can't be looked up by name.
  io.stat(stream) catch io.Error(_) { none }
}

// A file is replaced whole or not at all.
fn write(out: Path?, bytes: [u8]) { io.save_or_print(out, add => add(bytes)) }

fn main() -> u8 {
  options = cli.read<Options>("pairpack") catch e { return cli.report(e) }
  run(options.command) catch failure {
    exit_code: u8 = match failure {
      corpus.Refusal(_) | packer.NoSuchPair(_) => 1
      archive.NotAnArchive(_) | range.Damaged(_) => 1
      season.BadUpdate(_) | updater.Mismatch(_) | history.Refusal(_) => 1
      Misuse(_) | io.Error(_) => 2
      packer.FailedCheck(_) => 3
    }

    // Each failure has its message beside its type.
    return io.report(exit_code, "pairpack: {failure}")
  }

  0
}
