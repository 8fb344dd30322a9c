// Breaks a remark into pieces, so that a terminal doesn't wrap it into a row that looks like news.
import ./command { Remark }

// With the longest name and " says: " before it, a piece fills at most 79 columns.
const max_piece_size = 60

// Each piece is as long as it can be, and ends with a word if any ends there.
pub fn pieces(remark: Remark) -> List<Text> {
  claim every piece in result { piece.size <= 60 and piece.bytes.all(byte => byte >= ' ') }

  // Only spaces are dropped, and only from a long remark.
  claim without_spaces(result.join("").bytes) == without_spaces(remark.bytes)
  claim if remark.size <= 60 { result == [remark] }

  var found = List<Text>(), rest: Str = remark
  while rest.size > max_piece_size {
    invariant rest.bytes.all(byte => byte >= ' ')
    invariant without_spaces(found.join("").bytes) + without_spaces(rest.bytes)
      == without_spaces(remark.bytes)

    (words, tail) = rest.first_bytes(max_piece_size + 1).cut_last(' ')
    piece = if tail is none { rest.first_bytes(max_piece_size) } else { words.trim_end() }
    after = rest[piece.size..]
    prove rest.bytes == piece.bytes + after.bytes
    proof trimming_drops_only_spaces(after.bytes)
    spec before = found
    found.push(piece)
    prove found.join("").bytes == before.join("").bytes + piece.bytes
    rest = after.trim_start_chars(" ")
  }

  found.push(rest)
  found
}

spec fn without_spaces(bytes: [u8]) -> [u8] { bytes.filter(byte => byte != ' ') }

proof fn trimming_drops_only_spaces(bytes: [u8]) {
  claim without_spaces(bytes.trim_start_chars(" ")) == without_spaces(bytes)

  count = bytes.skip(0, " ")
  filter_none(bytes[..count], byte => byte != ' ')
}
