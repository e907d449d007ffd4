// The packed file's layout. It knows nothing of what the model or a record holds.
//
//   4 bytes   "PPK1"
//   1 byte    1 if the last line ends with a line feed, or else 0
//   model     its size as a LEB128 number, and then its bytes
//   index     the same. It's a range-coded stream: how many records, and then each one's size
//   records   one for each pair, with nothing between them
//   4 bytes   the CRC-32 of all that comes before, lowest byte first
import crc
import cursor
import ./numbers { Series }
import ./range { Damaged, Decoder, Encoder }

const magic = "PPK1"

pub data NotAnArchive {}

pub data Archive { ends_with_newline: Bool, model: [u8], records: List<[u8]> }

pub fn Archive.bytes(self) -> List<u8> {
  var output = copy magic.bytes
  output.push(u8(Int(@ends_with_newline)))
  cursor.put_length_prefixed(edit output, @model)
  cursor.put_length_prefixed(edit output, index_of(@records))
  for record in @records { output.extend(record) }
  output.put_le32(crc.crc32(0, output))
  output
}

pub fn parse(input: [u8]) -> Archive fails NotAnArchive | Damaged {
  // Nothing is read from a file whose checksum is wrong.
  claim if succeeds {
    input.le32(input.size - 4) == crc.crc32(0, input[..input.size - 4])
  }

  if not input.starts_with(magic) { fail NotAnArchive {} }
  checked = input[..input.size - 4]
  if input.le32(checked.size) != crc.crc32(0, checked) { fail Damaged {} }
  parse_sections(checked) catch cursor.Error(_) { fail Damaged {} }
}

fn parse_sections(checked: [u8]) -> Archive {
  var reader = cursor.new(checked)
  _ = reader.bytes(magic.size)
  newline_flag = reader.u8()
  if newline_flag > 1 { fail Damaged {} }
  model = reader.length_prefixed()

  var index = Decoder(reader.length_prefixed()), counts = Series(), sizes = Series()
  var records = List<[u8]>()
  for _ in 0..counts.get(edit index) { records.push(reader.bytes(sizes.get(edit index))) }
  if not reader.is_at_end() { fail Damaged {} }
  Archive { ends_with_newline: newline_flag == 1, model, records }
}

fn index_of(records: [[u8]]) -> List<u8> {
  var index = Encoder(), counts = Series(), sizes = Series()
  counts.put(edit index, records.size)
  for record in records { sizes.put(edit index, record.size) }
  index.finish()
}
