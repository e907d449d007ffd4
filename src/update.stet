// An update's layout. It knows nothing of what the body holds. Numbers have their lowest byte
// first.
//
//   4 bytes   "PPU1"
//   8 bytes   the fingerprint of the packed file that it starts from
//   8 bytes   and that of its result
//   1 byte    its kind
//   body      the changes, or the whole packed file
//   4 bytes   the checksum of all that comes before
import crc
import cursor
import ./checksum

const magic: [u8; 4] = ['P', 'P', 'U', '1']

pub type Flaw = wrong_kind | damaged

Flaw is Shown {
  fn text(self) -> LogLine {
    match self {
      :wrong_kind => "that isn't an update"
      :damaged => "the update is damaged"
    }
  }
}

// An update holds its kind's position in this table.
pub table Kind | title: Str {
  changes      | "changes"
  whole        | "a whole file"
}

pub data Update { start: u64, end: u64, kind: Kind, body: [u8] }

// Tells one packed file from another. CRC-32 wouldn't do: a packed file ends with its own, which
// gives every whole file the same one.
pub fn fingerprint(packed: [u8]) -> u64 { crc.crc64(0, packed) }

pub fn Update.bytes(self) -> List<u8> {
  claim result.size <= @body.size + 64

  var output = magic.list()
  output.put_le64(@start)
  output.put_le64(@end)
  output.push(u8(Int(@kind)))
  output.extend(@body)
  checksum.seal(output)
}

pub fn parse(input: [u8]) -> Update fails Flaw {
  // Nothing is read from an update whose checksum is wrong.
  claim if succeeds { checksum.is_sealed(input) }

  if not input.starts_with(magic) { fail Flaw.wrong_kind }
  checked = checksum.unseal(input) else fail Flaw.damaged
  parse_fields(checked) catch cursor.Error(_) { fail Flaw.damaged }
}

fn parse_fields(checked: [u8]) -> Update {
  var reader = cursor.new(checked)
  _ = reader.bytes(magic.size)
  start = reader.le64()
  end = reader.le64()
  kind = Kind.all.get(reader.u8()) else fail Flaw.damaged
  Update { start, end, kind, body: reader.rest }
}
