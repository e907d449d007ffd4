// The packed file's layout, for claims.
part of archive

// Whether a file has just this model and these records, which `parse` then claims to find in it.
pub spec fn is_file_of(file: [u8], archive: Archive) -> Bool {
  checksum.is_sealed(file)
    and any index: List<u8> { is_layout(file[..file.size - checksum.size], archive, index) }
}

spec fn is_layout(checked: [u8], archive: Archive, index: [u8]) -> Bool {
  is_index(index, archive.records)
    and checked
      == archive.format.magic
        + [u8(Int(archive.ends_with_newline))]
        + section_of(archive.model)
        + section_of(index)
        + archive.records.flat_map(each => each)
}

spec fn section_of(bytes: [u8]) -> List<u8> { leb128.encoding(bytes.size) + bytes }

spec fn is_index(index: [u8], records: [[u8]]) -> Bool {
  is_codable(records.size)
    and (every record in records { is_codable(record.size) })
    and spells(index, index_script(records).steps)
}

spec fn index_script(records: [[u8]]) -> Script {
  Script { steps: steps_of([], marks_of(records.size)) + size_steps([], records) }
}

// The steps for the sizes of some records, when the sizes of the `earlier` ones have been written.
spec fn size_steps(earlier: [[u8]], records: [[u8]]) -> List<Step> {
  steps_of(size_marks(earlier), size_marks(records))
}

spec fn size_marks(records: [[u8]]) -> List<Mark> {
  records.flat_map(record => marks_of(record.size))
}

// The sizes from `at` on are that record's, and then the rest.
spec fn splits_at(records: [[u8]], at: Int) -> Bool {
  require 0 <= at < records.size

  size_steps(records[..at], records[at..])
    == steps_of(size_marks(records[..at]), marks_of(records[at].size))
      + size_steps(records[..at + 1], records[at + 1..])
}

proof fn next_size(records: [[u8]], at: Int) {
  require 0 <= at < records.size
  claim splits_at(records, at)

  steps_of_more(
    size_marks(records[..at]),
    marks_of(records[at].size),
    size_marks(records[at + 1..]),
  )
}
