// What's around a save's contents, to show which version they have and that they're whole.
//
//     "StetFog\n" | the version: 4 bytes | the contents' size: 8 | the contents | a CRC-32: 4
//
// Numbers have their low byte first, and the CRC is of all that's before it. No version may change
// this, or an earlier one couldn't tell its saves from damaged ones.

must not panic

import crc

// Why a save wasn't loaded. `later_version` has the version of its format.
pub type LoadProblem = not_a_save | damaged | later_version(Int)

pub LoadProblem is Shown {
  fn text(self) -> Text {
    match self {
      :not_a_save => "this isn't a save"
      :damaged => "the save is damaged"
      :later_version(_) => "the save is from a later version"
    }
  }
}

pub const latest_version = 2

const signature = "StetFog\n"
const version_at = 8
const size_at = 12
const contents_at = 20
const checksum_size = 4

// Whether some bytes have the signature, and the size and the checksum that they state.
pub spec fn is_whole(save: [u8]) -> Bool {
  end = save.size - checksum_size
  end >= contents_at
    and save[..version_at] == signature.bytes
    and save.load_le64(size_at) == end - contents_at
    and save.load_le32(end) == crc.crc32_of(0, save[..end])
}

pub spec fn version_of(save: [u8]) -> Int {
  if is_whole(save) { save.load_le32(version_at) } else { 0 }
}

pub spec fn contents_of(save: [u8]) -> [u8] {
  if is_whole(save) { save[contents_at..save.size - checksum_size] } else { [] }
}

pub fn seal(contents: [u8], version: u32) -> List<u8> {
  claim is_whole(result) and version_of(result) == version and contents_of(result) == contents

  var save = copy signature.bytes
  save.put_le32(version)
  save.put_le64(u64(contents.size))
  save.extend(contents)
  save.put_le32(crc.crc32(0, save))
  save
}

// Returns a save's contents, and their version.
pub fn open(save: [u8]) -> ([u8], Int) fails LoadProblem {
  claim succeeds == (is_whole(save) and 1 <= version_of(save) <= latest_version)
  claim if succeeds {
    result.0 == contents_of(save) and result.1 == version_of(save)
  }

  claim (fails :later_version(_)) == (version_of(save) > latest_version)

  if not save.starts_with(signature) { fail :not_a_save }
  end = save.size - checksum_size
  if end < contents_at or save.load_le64(size_at) != u64(end - contents_at) { fail :damaged }
  if save.load_le32(end) != crc.crc32(0, save[..end]) { fail :damaged }

  // This comes last, so that nobody is told to upgrade for a version that was only damaged.
  version = save.load_le32(version_at)
  if version > latest_version { fail :later_version(version) }
  if version == 0 { fail :not_a_save }
  (save[contents_at..end], version)
}

pub proof fn a_cut_shows(save: [u8], size: Int) {
  require is_whole(save), 0 <= size < save.size

  claim not is_whole(save[..size])
}

pub proof fn an_addition_shows(save: [u8], more: [u8]) {
  require is_whole(save), more.size > 0

  claim not is_whole(save + more)
}

pub proof fn a_changed_byte_shows(save: [u8], at: Int, byte: u8) {
  require is_whole(save), 0 <= at < save.size, byte != save[at]

  claim not is_whole(save.with_item_at(at, byte))

  end = save.size - checksum_size
  if at < end { crc.crc32_shows_change(0, save[..end], at, byte) }
}
