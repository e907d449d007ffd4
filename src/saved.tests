// Files that earlier versions of the program wrote, which every later one has to accept. They stand
// for the files that are on aircraft, so never make one again. test/saved has these folders:
//
//   ppk1, ppk2        the same texts, as they were packed when that format was the newest
//   texts             two of those texts
//   updates           an update of each kind
//   empty_or_utf16    files and updates from when `pack` and `diff` took such texts
import ./archive
import ./formats { Format }

const files = embed "../test/saved/"

// Each format's folder has a packed file with each of these names.
pub const names: [Str; 5] = ["cabin", "characters", "numbers", "tea", "varied"]

pub fn packed(name: Str, format: Format) -> List<u8> {
  bytes = file("{format.name}/{name}.ppk")
  expect archive.parse(bytes).format == format
  bytes
}

pub fn text(name: Str) -> List<u8> { file("texts/{name}.tsv") }

pub fn update(name: Str) -> List<u8> { file("updates/{name}.update") }

pub fn empty_or_utf16(file_name: Str) -> List<u8> { file("empty_or_utf16/{file_name}") }

fn file(path: Str) -> List<u8> {
  (_, bytes) = files.first_where(each => each.0 == path) else panic("a saved file is missing")
  bytes
}
