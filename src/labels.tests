// Odd and long names, as they're scanned, shown and saved.
import ./bench { Bench }
import ./fixtures { kit_of, reel_named, slot_named }
import ./keys { down, escape }
import ./kit { Kit }
import ./sheets

// Unless the file is refused, this picks a reel with this label by the search, scans it and saves
// its move.
fn check_label(label: Str, search: Str = "") {
  row = "reel,part,quantity,bank,slot\n\"{label.replace(`"`, `""`)}\",RES,50,"
  var line = sheets.read_reels(row + ",\n") catch e {
    expect e.message.starts_with("reel: can't ")
    return
  }

  sheets.read_job(edit line, "bank,slot,part,per_board\nA,1,RES,1\n", 1)
  var bench = Bench.new(Kit.new(line))
  expect bench.press("{search}\r\t\r{label.trim()}\r").contains("1 of 1 done")
  moved = bench.app.kit().line
  expect sheets.with_moves(row + ",\n", moved, moved.moves).text() == row + "A,1\n"
}

// The search runs again for each character, so a label of thousands would make the test slow.
type ShortLabel = Text where it.size <= 300

table Unseen        | text: Str {
  no_break_space    | "\u{a0}"
  thin_space        | "\u{2009}"
  ideographic_space | "\u{3000}"
  zero_width_space  | "\u{200b}"
  left_to_right     | "\u{200e}"
  soft_hyphen       | "\u{ad}"
  byte_order_mark   | "\u{feff}"
  word_joiner       | "\u{2060}"
}

// Puts each character at one of the template's bars, and drops the bars.
fn padded(template: Str, paddings: [(u8, Unseen)]) -> Text {
  var pieces: List<Text> = template.split('|').map(piece => piece)
  for (bar, unseen) in paddings { pieces[bar % (pieces.size - 1)] += unseen.text }
  pieces.join("")
}

// Each kind of name is made of a character of its own, so that it can be counted however it's laid
// out. The screen is tall enough that no list scrolls.
fn check_long_names(part_size: Int, label_size: Int, bank_size: Int) {
  (part, label, bank) = ("#".repeat(part_size), "@".repeat(label_size), "$".repeat(bank_size))
  var bench = Bench.new(
    kit_of(
      "{label}1,{part},12345,{bank},10 {label}2,{part},50,,",
      "{bank},11,{part},9999 {bank},12,{part},9999",
    ),
    (80, 90),
  )

  // These are the keys, and then how many times the screen shows a part and a label.
  steps: List<(Text, Int, Int)> = [("", 4, 2), ("\r\r{down}\r\r\t", 2, 2), ("\r", 4, 4)]
  for (keys, parts, labels) in steps {
    screen = bench.press(keys)
    expect not screen.contains("…")
    expect screen.count("#") == parts * part_size and screen.count("@") == labels * label_size
  }

  _ = bench.press(escape)
  dialog = bench.press("\r\r")
  expect dialog.contains("Which slot") and dialog.contains("in place") and not dialog.contains("…")
}

test "any label that the file may hold can be scanned, and its move saved" (label: Text) {
  check_label(label)
}

test "a reel can be picked by scanning any label that the file may hold" (label: ShortLabel) {
  check_label(label, search: label.trim())
}

test "a label with spaces, quotes or unseen characters can be scanned, unless the file is refused" {
  label =
    each(" a  b ", `a",b`, "é\u{a0}", "a\u{200b}", "a\tb", "a\n", "a\x1db", "a\x7f", "a\u{85}")
  check_label(label, search: each("", label.trim()))
}

test "a no-break space after a bank, a part or a label changes nothing" {
  reels = each(
    "k1,LED,50,A,1 o1,CAP,50,A\u{a0},2 r1,RES,50,,",
    "k1,LED\u{a0},50,A,1 o1,CAP,50,A,2 r1,RES,50,,",
    "k1,LED,50,A,1 o1,CAP,50,A,2 r1\u{a0},RES,50,,",
  )
  var bench = Bench.new(kit_of(reels, "A,1,LED,1 A,2,RES,1"))
  expect bench.press("res\r\t\ro1\rr1\r").contains("2 of 2 done")
}

test "files and scans that look the same give the same changeover, and it's saved" (
  in_reels: List<(u8, Unseen)>,
  in_job: List<(u8, Unseen)>,
  in_scans: List<(u8, Unseen)>,
) {
  set_time_limit(120s)
  reels = padded("|k1|,|LED|,50,|A|,1 |o1|,|CAP|,50,|A|,2 |r1|,|RES|,50,,", in_reels)
  var bench = Bench.new(kit_of(reels, padded("|A|,1,|LED|,1 |A|,2,|RES|,1", in_job)))
  expect bench.press("res\r\t\r" + padded("|o1|\r|r1|\r", in_scans))
    .contains("\n✓ A-2 Take off o1 CAP to the shelf\n✓ A-2 Load r1 RES\n\n")

  line = bench.app.kit().line
  text = "reel,part,quantity,bank,slot\n" + reels.replace(" ", "\n")
  saved = sheets.read_reels(sheets.with_moves(text, line, line.moves).text())
  expect saved.reel_in(slot_named(saved, "A-2")) == reel_named(saved, "r1")
}

test "long labels leave room for the part numbers" {
  lot = "S20270107-LOT4471-DC2651-MF00"
  var bench = Bench.new(
    kit_of(
      "{lot}1,GRM188R71H104KA93D,5,, {lot}2,GRM188R71H103KA01D,5000,,",
      "A,1,GRM188R71H104KA93D,100",
    )
  )
  expect bench.press("grm").contains("GRM188R71H103KA01D")
  expect bench.press("\r\t").contains("A-1 GRM188R71H104KA93D")
}

test "on 80 columns, no name, quantity or warning is cut short" (part: u8, label: u8, bank: u8) {
  set_time_limit(120s)
  check_long_names(Int(part) % 80 + 1, Int(label) % 80 + 1, Int(bank) % 30 + 1)
}
