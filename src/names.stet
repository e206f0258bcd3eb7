// Banks' names, reels' labels and part numbers, as people read them.
import unicode

// Drops the spaces at either end, and other characters there that don't show. Text that was pasted
// into a spreadsheet often has them, and two names that look the same would then not match.
pub fn trimmed(text: Str) -> Str {
  unicode.trim_where(text, char => char.is_space() or unicode.is_default_ignorable(char))
}
