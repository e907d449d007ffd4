// What turns one packed file into another with the same model. Applying it only copies records.
//
//   1 byte    1 if the new text's last line ends with a line feed, or else 0
//   runs      its size as a LEB128 number, and then a range-coded stream: how many runs, and then
//             each one's origin, start and size
//   index     the same, for the added records, as in a packed file
//   records   one for each added pair, with nothing between them
import cursor
import ./archive { Archive }
import ./comparison { Origin, Run }
import ./numbers { Series }
import ./range { Damaged, Decoder, Encoder }

pub data Changes { ends_with_newline: Bool, runs: List<Run>, added: List<[u8]> }

// Returns the packed file that they make of this one.
pub fn Changes.apply(self, before: Archive) -> List<u8> fails Damaged {
  var records = List<[u8]>()
  for run in @runs {
    origin = if run.origin == :kept { before.records[..] } else { @added[..] }
    if run.start + run.size > origin.size { fail Damaged {} }
    records.extend(origin[run.start..run.start + run.size])
  }

  Archive { ..before, ends_with_newline: @ends_with_newline, records }.bytes()
}

pub fn Changes.bytes(self) -> List<u8> {
  var output: List<u8> = [u8(Int(@ends_with_newline))]
  cursor.put_length_prefixed(edit output, encode_runs(@runs))
  cursor.put_length_prefixed(edit output, archive.index_of(@added))
  for record in @added { output.extend(record) }
  output
}

pub fn parse(input: [u8]) -> Changes fails Damaged {
  parse_sections(input) catch cursor.Error(_) { fail Damaged {} }
}

fn parse_sections(input: [u8]) -> Changes {
  var reader = cursor.new(input)
  newline_flag = reader.u8()
  if newline_flag > 1 { fail Damaged {} }
  runs = decode_runs(reader.length_prefixed())
  index = reader.length_prefixed()
  Changes {
    ends_with_newline: newline_flag == 1,
    runs,
    added: archive.cut_records(index, reader.rest),
  }
}

// The runs from one origin. Each tends to start near where the last one ended, so it's the
// distance that's written.
data Track { end: Int = 0, distances: Series = Series(), sizes: Series = Series() }

fn encode_runs(runs: [Run]) -> List<u8> {
  var encoder = Encoder(), counts = Series(), origins = Series()
  var tracks = Origin.all.map(_ => Track {})
  counts.put(edit encoder, runs.size)
  for run in runs {
    origins.put(edit encoder, Int(run.origin))
    edit track = tracks[Int(run.origin)]
    track.distances.put_signed(edit encoder, run.start - track.end)
    track.sizes.put(edit encoder, run.size)
    track.end = run.start + run.size
  }

  encoder.finish()
}

fn decode_runs(bytes: [u8]) -> List<Run> {
  var decoder = Decoder(bytes), counts = Series(), origins = Series()
  var tracks = Origin.all.map(_ => Track {}), runs = List<Run>()
  count = counts.get(edit decoder)
  for _ in 0..count {
    origin = Origin.all.get(origins.get(edit decoder)) else fail Damaged {}
    edit track = tracks[Int(origin)]
    start = Size.of(track.end + track.distances.get_signed(edit decoder)) else fail Damaged {}
    size = track.sizes.get(edit decoder)
    track.end = start + size
    runs.push(Run { origin, start, size })
  }

  runs
}
