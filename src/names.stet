// Banks' names, reels' labels and part numbers, as people read them.
import unicode

// Drops the spaces at either end, and other characters there that don't show. Text that was pasted
// into a spreadsheet often has them, and two names that look the same would then not match.
pub fn trimmed(text: Str) -> Str {
  unicode.trim_where(text, char => char.is_space() or unicode.is_default_ignorable(char))
}

// What all the spellings of one bank's name have in common. Zeros at the front of a number don't
// count, since a spreadsheet drops them, so T02L and T2L have the same key.
pub fn bank_key(name: Str) -> List<u8> {
  var key = List<u8>()
  for at, byte in name.bytes {
    follows_digit = key.last() is some('0'..='9')
    is_padding = byte == '0' and not follows_digit and name.get(at + 1) is some('0'..='9')
    if not is_padding { key.push(byte) }
  }

  key
}

// A sort key that goes from the left, and takes each number by its value: 1R, 2F, T2, T10.
pub fn name_order(name: Str) -> List<(Bool, Int, [u8])> {
  name.bytes.chunks_by(byte => byte.is_digit()).map(run => {
    if not run[0].is_digit() { return (true, 0, run) }
    digits = run[run.skip(0, "0")..]
    (false, digits.size, digits)
  })
}
