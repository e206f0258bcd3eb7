// The two CSV files: the reels, and the new job.
import csv
import idmap { Id }
import ./line { Conflict, Line, Need, Place, Positive, Reel, is_same_place }
import ./names { trimmed }
import ./recording { Change }

// A cell that holds a name once it's trimmed.
type NameCell = Text where not trimmed(it).is_empty(), "can't be blank"

// The screen takes a control character as a key, so a step for such a reel could never be scanned.
type LabelCell = NameCell
  where not has_control_char(it), "can't hold a tab, line break or control code"

fn has_control_char(text: Str) -> Bool {
  text.chars.any(char => Int(char) is 0..=0x1f | 0x7f..=0x9f)
}

// A reel on the shelf has neither a bank nor a slot.
data ReelRow { reel: LabelCell, part: NameCell, quantity: Size, bank: NameCell?, slot: Size? }
ReelRow is csv.Csv

data JobRow { bank: NameCell, slot: Size, part: NameCell, per_board: Positive }
JobRow is csv.Csv

pub data InvalidSheet { message: Text }

InvalidSheet is Shown {
  fn text(self) -> Text { @message }
}

fn invalid_row(line_number: Int, problem: Str) -> InvalidSheet {
  InvalidSheet { message: "{problem}, on line {line_number}" }
}

fn describe(conflict: Conflict) -> Text {
  match conflict {
    :slot_listed_twice(place) => "slot {place} is listed twice"
    :reel_listed_twice(label) => "reel {label} is listed twice"
    :slot_is_full(place) => "another reel is already in slot {place}"
  }
}

// Bank a and bank A are the same bank. Otherwise one real slot could be given two reels.
fn place_at(bank: NameCell, number: Size) -> Place {
  Place { bank: trimmed(bank).upper_ascii(), number }
}

// Returns a reader whose header has all of these columns.
fn open_sheet(text: Str, columns: [Text]) -> csv.Reader {
  var reader = csv.named_reader(text, ',')
  reader.rename_columns(name => name.trim().lower_ascii())
  for column in columns {
    if not reader.names.has(column) { fail InvalidSheet { message: "there's no {column} column" } }
  }

  reader
}

// Calls `visit` with each row and its line number.
fn each_row<T: csv.Csv + Owned>(text: Str, visit: fn(T, Int) fails InvalidSheet) {
  {
    var reader = open_sheet(text, csv.column_names<T>())
    while reader.next() {
      visit(reader.decode<T>(csv.RecordOptions { trim_cells: true }), reader.line)
    }
  } catch e {
    fail InvalidSheet { message: "{e}" }
  }
}

fn ReelRow.place(self, line_number: Int) -> Place? {
  match (@bank, @slot) {
    (some(bank), some(number)) => place_at(bank, number)
    (none, none) => none
    else => fail invalid_row(line_number, "give both a bank and a slot, or neither")
  }
}

// Returns a line that has these reels, and no job yet.
pub fn read_reels(text: Str) -> Line {
  var line = Line.new()
  each_row<ReelRow>(text, (row, line_number) => {
    place = row.place(line_number)
    reel = Reel { part: trimmed(row.part), quantity: row.quantity }
    line.add_reel(trimmed(row.reel), reel, place) catch conflict {
      fail invalid_row(line_number, describe(conflict))
    }
  })

  line
}

// Returns the place of each mounted reel by its label, with its bank spelled as it is on `line`.
pub fn read_places(text: Str, line: Line) -> Map<Text, Place> {
  var places = Map<Text, Place>()
  each_row<ReelRow>(text, (row, line_number) => {
    if row.place(line_number) is some(place) { places[trimmed(row.reel)] = line.spelled(place) }
  })

  places
}

// Adds what the job needs for a run of this many boards.
pub fn read_job(edit line: Line, text: Str, boards: Positive) {
  each_row<JobRow>(text, (row, line_number) => add_job_row(edit line, row, boards, line_number))
}

fn add_job_row(edit line: Line, row: JobRow, boards: Positive, line_number: Int) {
  spec place = place_at(row.bank, row.slot)

  // The slot needs the row's part, and enough of it for every board.
  claim if succeeds {
    line.need_at(place) is some(need)
      and need.part == trimmed(row.part)
      and need.per_board == row.per_board
      and need.count == row.per_board * boards
  }

  claim succeeds == ((old line).need_at(place) is none and row.per_board * boards <= 1 << 56)
  claim every other: Place {
    if not is_same_place(other, place) { line.need_at(other) == (old line).need_at(other) }
  }

  claim identical(line.reels, old line.reels)

  count = Size.of(i128(row.per_board) * boards)
    else fail invalid_row(line_number, "the run would take too many parts to count")

  need = Need { part: trimmed(row.part), per_board: row.per_board, count }
  line.add_need(place_at(row.bank, row.slot), need) catch conflict {
    fail invalid_row(line_number, describe(conflict))
  }
}

// What to write in one column of a reel's row.
data Cell { column: Text, value: Text }

fn place_cells(place: Place?) -> List<Cell> {
  (bank, number): (Text, Text) = match place {
    some(mounted) => (mounted.bank, "{mounted.number}")
    none => ("", "")
  }

  [Cell { column: "bank", value: bank }, Cell { column: "slot", value: number }]
}

// Changes to some cells of the reels file. All else is kept byte for byte.
pub type Revision {
  original: Str,
  changes: List<csv.Change>,
  // The reels that were to change, but have no row.
  pub readonly unlisted: Set<Id<Reel>>,
}

// Puts these reels where `line` has them.
pub fn with_moves(text: Str, line: Line, moved: [Id<Reel>]) -> Revision {
  with_cells(text, line, Map.of(moved, reel => (reel, place_cells(line.place_of(reel)))))
}

// Gives the reels the counts and places that a run has left them with.
pub fn with_run(text: Str, line: Line, changes: [Change]) -> Revision {
  with_cells(text, line, Map.of(changes, change => {
    var cells = List<Cell>()
    if change.slot != line.slot_of(change.reel) { cells = place_cells(change.place(line)) }
    if change.quantity != line.reels.at(change.reel).quantity {
      cells.push(Cell { column: "quantity", value: "{change.quantity}" })
    }

    (change.reel, cells)
  }))
}

fn with_cells(text: Str, line: Line, cells: Map<Id<Reel>, List<Cell>>) -> Revision {
  from text

  var reader = open_sheet(text, csv.column_names<ReelRow>())
  label_column = column_of(reader, "reel")

  var unseen = Set.of(cells.keys()), changes = List<csv.Change>()
  while reader.next() {
    reel = line.reels.find(trimmed(reader.row[label_column])) else continue
    if not unseen.swap_remove(reel) { continue }

    for cell in cells[reel] {
      changes.push(:set(reader.row_number, column_of(reader, cell.column), cell.value))
    }
  }

  Revision { original: text, changes, unlisted: unseen }
}

// Returns the file with the changes made, unless it wouldn't be valid.
pub fn Revision.text(self) -> Text {
  updated = csv.with_changes(@original, csv.Writer.for_programs(','), @changes) catch e {
    fail InvalidSheet { message: "{e}" }
  }

  // Someone may have edited the file so that two reels would now share a slot.
  _ = read_reels(updated)
  updated
}

fn column_of(reader: csv.Reader, name: Str) -> Size {
  reader.names.find(name) else panic("`open_sheet` has checked the header")
}
