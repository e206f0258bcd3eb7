import io
import system { FakeDisk }
import ./fixtures { finished, start_anyway }
import ./kit { Kit }
import ./saving { Saver }
import ./sheets

with Fs, Disk, FileInfo, FileControl = FakeDisk.new()

// These are all different banks. Zeros can go where there's a #.
const banks: List<Text> = ["#1", "#10", "#0", "t#2l", "T#20L", "T#0L", "TL", "M#1T#1", "M#1T#101"]

type Part = resistor | capacitor

// A reel that's mounted, or a row of the job.
data Row { bank: u8, is_on_left: Bool, part: Part, zeros: u8 }
type Rows = List<Row> where it.size <= 5

// Writes the row's bank and slot. Each `version` has other zeros, and version 0 has none.
fn Row.place(self, version: Int) -> Text {
  var zeros = Int(@zeros) * version, bank = ""
  for char in banks[@bank % banks.size].chars {
    bank += if char == '#' { "0".repeat(zeros % 3) } else { "{char}" }
    if char == '#' { zeros /= 3 }
  }

  "{bank},{if @is_on_left { 1 } else { 2 }}"
}

fn has_clash(rows: [Row]) -> Bool { Set.of(rows.map(row => row.place(0))).size < rows.size }

fn reels_file(mounted: [Row], job: [Row], version: Int) -> Text {
  var text = "reel,part,quantity,bank,slot\n"
  for at, row in mounted { text += "old{at},{row.part.name},50,{row.place(version)}\n" }
  for at, row in job { text += "spare{at},{row.part.name},50,,\n" }
  text
}

// Picks reels on the line before spares. Returns none if a file is refused.
fn picked_kit(mounted: [Row], job: [Row], version: Int) -> Kit? {
  var line = sheets.read_reels(reels_file(mounted, job, version)) catch _ { return none }
  rows = job.map(row => "{row.place(version)},{row.part.name},1\n").join("")
  sheets.read_job(edit line, "bank,slot,part,per_board\n{rows}", 10) catch _ { return none }

  var kit = Kit.new(line)
  for slot in line.slots.by_id.ids() {
    free = line.reels.by_id.ids()
      .first_where(reel => kit.can_pick(slot, reel) and kit.slot_for(reel) is none)
    if free is some(reel) { kit.pick(slot, reel) }
  }

  kit
}

test "zeros before a bank's numbers change no step, and a save takes any spelling" (
  mounted: Rows,
  first: Row,
  others: Rows,
) {
  run_as_written()
  job = [first] + others
  if has_clash(mounted) or has_clash(job) {
    expect picked_kit(mounted, job, 1) is none
    return
  }

  plain = finished(picked_kit(mounted, job, 0) else panic("the plain files were refused"))
  padded = finished(picked_kit(mounted, job, 1) else panic("the padded files were refused"))
  line = padded.kit.line
  expect line.moves == plain.kit.line.moves
  expect padded.steps.map(step => step.action) == plain.steps.map(step => step.action)

  // Someone changes the zeros before the save, and again after it.
  io.save("reels.csv", reels_file(mounted, job, 2))
  var saver = Saver.new("reels.csv")
  saver.save(line)
  expect saver.problem() is none

  io.save(
    "reels.csv",
    sheets.with_moves(reels_file(mounted, job, 0), plain.kit.line, line.moves).text(),
  )
  saver.save(line)
  expect saver.problem() is none
}

test "banks that differ in any other way are different banks" {
  rows = List.filled_by(banks.size, at => {
    Row { bank: u8(at), is_on_left: true, part: :resistor, zeros: 4 }
  })

  expect picked_kit(rows, rows, each(0, 1, 2)) is some(kit) and start_anyway(kit).steps.is_empty()
}
