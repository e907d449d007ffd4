// The packed file's layout. It knows nothing of what the model or a record holds.
//
//   4 bytes   the format's magic number, such as "PPK1"
//   1 byte    1 if the last line ends with a line feed, or else 0
//   model     its size as a LEB128 number, and then its bytes
//   index     the same. It's a range-coded stream: how many records, and then each one's size
//   records   one for each pair, with nothing between them
//   4 bytes   the checksum of all that comes before
part proofs/archive

import cursor
import leb128
import ./checksum
import ./formats { Format }
import ./numbers { Mark, Series, is_codable, marks_of, steps_of, steps_of_more }
import ./range { Damaged, Decoder, Encoder, Script, Step, spells }

pub data NotAnArchive {}

NotAnArchive is Shown {
  fn text(self) -> LogLine { "that isn't a packed file" }
}

pub data Archive { format: Format, ends_with_newline: Bool, model: [u8], records: List<[u8]> }

// A file reads back as the model and the records that were written, whatever they hold.
pub fn reads_back(archive: Archive) -> Bool {
  claim succeeds and result

  file = archive.bytes()
  parse(file) == archive
}

pub fn Archive.bytes(self) -> List<u8> {
  claim is_file_of(result, self)

  var output = @format.magic.list()
  output.push(u8(Int(@ends_with_newline)))
  cursor.put_length_prefixed(edit output, @model)
  cursor.put_length_prefixed(edit output, index_of(@records))
  spec head = output
  for at, record in @records {
    invariant output == head + @records[..at].flat_map(each => each)

    output.extend(record)
  }

  checksum.seal(output)
}

pub fn parse(input: [u8]) -> Archive fails NotAnArchive | Damaged {
  // Nothing is read from a file whose checksum is wrong.
  claim if succeeds { checksum.is_sealed(input) }

  claim every archive: Archive {
    if is_file_of(input, archive) { succeeds and result == archive }
  }

  format = Format.all.first_where(each => input.starts_with(each.magic)) else fail NotAnArchive {}
  checked = checksum.unseal(input) else fail Damaged {}
  parse_sections(checked, format) catch cursor.Error(_) { fail Damaged {} }
}

fn parse_sections(checked: [u8], format: Format) -> Archive {
  claim every archive: Archive {
    every index: List<u8> {
      if is_layout(checked, archive, index) and archive.format == format {
        succeeds and result == archive
      }
    }
  }

  var reader = cursor.new(checked)
  _ = reader.bytes(format.magic.size)
  newline_flag = reader.u8()
  if newline_flag > 1 { fail Damaged {} }
  model = read_section(edit reader)
  index = read_section(edit reader)
  Archive {
    format,
    ends_with_newline: newline_flag == 1,
    model,
    records: cut_records(index, reader.rest),
  }
}

fn read_section(edit reader: cursor.Cursor) -> [u8] {
  from reader
  claim every bytes: List<u8> {
    if (old reader.rest).starts_with(section_of(bytes)) {
      succeeds and result == bytes and old reader.rest == section_of(bytes) + reader.rest
    }
  }

  reader.length_prefixed()
}

// Cuts the rest of the file into records, by the sizes in the index.
pub fn cut_records(index: [u8], bytes: [u8]) -> List<[u8]> {
  from bytes
  claim every written: List<[u8]> {
    if is_index(index, written) and bytes == written.flat_map(each => each) {
      succeeds and result == written
    }
  }

  var decoder = Decoder(index), counts = Series(), sizes = Series()
  var reader = cursor.new(bytes), records = List<[u8]>()
  count = counts.get(edit decoder)
  for at in 0..count {
    invariant every written: List<[u8]> {
      if is_index(index, written) and bytes == written.flat_map(each => each) {
        count == written.size
          and records == written[..at]
          and reader.rest == written[at..].flat_map(each => each)
          and sizes.marks == size_marks(written[..at])
          and decoder.ahead(index_script(written)) == size_steps(written[..at], written[at..])
      }
    }

    prove every written: List<[u8]> {
      if at < written.size { splits_at(written, at) }
    } by {
      next_size(written, at)
    }

    records.push(reader.bytes(sizes.get(edit decoder)))
  }

  if not reader.is_at_end() { fail Damaged {} }
  records
}

pub fn index_of(records: [[u8]]) -> List<u8> {
  claim is_index(result, records)

  var index = Encoder(), counts = Series(), sizes = Series()
  counts.put(edit index, records.size)
  for at, record in records {
    invariant every each in records[..at] { is_codable(each.size) }
    invariant sizes.marks == size_marks(records[..at])
    invariant index.steps + size_steps(records[..at], records[at..]) == index_script(records).steps

    proof next_size(records, at)
    sizes.put(edit index, record.size)
  }

  index.finish()
}
