import ./fixtures { kit_of, picks_of }

fn sample() -> Picker {
  Picker.new(
    kit_of(
      "shared,LED,50,A,1 led2,LED,50,, r1,RES,50,, r2,RES,50,, c1,CAP,9,, c2,CAP,50,, x1,XTAL,50,,",
      "A,1,LED,1 A,2,RES,1 A,3,RES,1 B,1,CAP,1",
    )
  )
}

fn Picker.enter_on(edit self, typed: Str, row: Size = 0) {
  @search(typed)
  @selected = row
  @enter()
}

test "a reel that one slot wants is picked at once, and the search is cleared" {
  var picker = sample()
  picker.enter_on("cap", 1)
  expect picks_of(picker.kit) == "A-1=shared B-1=c2" and picker.typed == ""
  expect picker.notice == Notice { tone: :good, text: "Picked c2 for B-1." }
}

test "a short reel is picked with a warning, and can be replaced or put back" {
  var picker = sample()
  picker.enter_on("cap")
  expect picker.notice
    == Notice { tone: :warning, text: "Picked c1 for B-1, but it's 1 short for the run." }

  picker.enter_on("cap", 1)
  expect picks_of(picker.kit) == "A-1=shared B-1=c2"
  picker.enter_on("cap", 1)
  expect picks_of(picker.kit) == "A-1=shared"
}

test "when several slots want a part, the first open one is offered" {
  var picker = sample()
  picker.enter_on("res")
  expect picks_of(picker.kit) == "A-1=shared"
  picker.accept_choice()
  expect picker.typed == "res"

  picker.enter_on("res", 1)
  picker.accept_choice()
  expect picks_of(picker.kit) == "A-1=shared A-2=r1 A-3=r2" and picker.typed == ""
}

test "a reel that can't be picked is refused with the reason" {
  (typed, row, reason): (Str, Size, Str) = each(
    ("led", 0, "Both jobs use shared where it is, so it stays."),
    ("led", 1, "That part is already in its slot, and stays there."),
    ("xtal", 0, "The new job doesn't use that part."),
    ("zzz", 0, "No reel matches."),
  )
  var picker = sample()
  picker.enter_on(typed, row)
  expect picker.notice == notice.refusal(reason) and picks_of(picker.kit) == "A-1=shared"
}

test "a scanned reel that can't be picked is refused with the reason, and the search is cleared" {
  (typed, reason) = each(
    ("shared", "Both jobs use shared where it is, so it stays."),
    ("led2", "Every slot for that part already has a reel."),
    (" c2\u{200b}", "Every slot for that part already has a reel."),
    ("x1", "The new job doesn't use that part."),
  )
  var picker = sample()
  picker.enter_on("c1")
  expect picker.notice?.tone == :warning

  picker.enter_on(typed)
  expect picker.notice == notice.refusal(reason) and picker.typed == ""
  expect picks_of(picker.kit) == "A-1=shared B-1=c1"
}

test "a label in another case, or a piece of one, is only a search" {
  var picker = sample()
  picker.enter_on(each("C1", "share"))
  expect picker.notice == notice.refusal("No reel matches.")
}
