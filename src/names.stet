// Banks' names, reels' labels and part numbers, as people read them.
import unicode

// Drops the spaces at either end, and other characters there that don't show. Text that was pasted
// into a spreadsheet often has them, and two names that look the same would then not match.
pub fn trimmed(text: Str) -> Str {
  unicode.trim_where(text, char => char.is_space() or unicode.is_default_ignorable(char))
}

// A sort key that goes from the left, and takes each number by its value: 1R, 2F, T2, T10. The name
// itself settles a tie, as between T02 and T2.
pub fn name_order(name: Str) -> (List<(Bool, Int, [u8])>, Str) {
  runs = name.bytes.chunks_by(byte => byte.is_digit()).map(run => {
    if not run[0].is_digit() { return (true, 0, run) }
    digits = run[run.skip(0, "0")..]
    (false, digits.size, digits)
  })

  (runs, name)
}
