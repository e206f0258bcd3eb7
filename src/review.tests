import ./fixtures { kit_of, reel_named }

// The walk reaches `late` after the slot that needs it, and `early` before.
fn sample() -> Review {
  Review.new(
    kit_of(
      "shared,LED,50,A,1 early,CAP,50,A,2 late,RES,50,A,5 unused,X,50,A,6 spare,RES,50,,",
      "A,1,LED,1 A,3,RES,1 A,4,CAP,1",
      "A-3=late A-4=early",
    )
  )
}

test "scanning a reel that's out of reach takes it off, once" {
  var review = sample()
  late = reel_named(review.kit.line, "late")
  review.scan("late", 0s)
  expect review.kit.line.slot_of(late) is none and review.obstacles.is_empty()

  review.scan("late", each(2s, 3s))
  expect review.kit.line.moves == [late]
}

test "scanning anything but a reel that's out of reach takes nothing off" {
  label = each("shared", "early", "unused", "spare", "LATE", "")
  var review = sample()
  review.scan(label, 0s)
  expect review.kit.line.moves.is_empty() and review.obstacles.size == 1
  expect review.notice == notice.refusal("{label} isn't a reel that has to come off first.")
}
