import ./fixtures { kit_of }

fn sample() -> Kit {
  kit_of(
    "shared,RC0603FR-0710KL,50,A,1 unwanted,RC0603FR-07100RL,50,, cap,GRM188R71H104KA93D,50,, "
      + "res,RC0603FR-071KL,50,,",
    "A,1,RC0603FR-0710KL,1 A,2,RC0603FR-071KL,1 B,1,GRM188R71H104KA93D,1 B,2,RC0603FR-071KL,1",
  )
}

fn found(typed: Str) -> Text {
  kit = sample()
  Catalog.new(kit).find(typed).map(reel => kit.line.label(reel)).join(" ")
}

test "fragments match in any order and any case" {
  expect found(each("188 104", "104 188", "grm104", "Grm104k", "GRM104")) == "cap"
  expect found("xyz") == ""
}

test "reels that can be picked come first" {
  expect found("") == "cap res shared unwanted"
  expect found("rc0603") == "res shared unwanted"
}

test "a part is listed with each slot that wants it" {
  kit = sample()
  catalog = Catalog.new(kit)
  expect catalog.slots_wanting("RC0603FR-071KL").map(slot => "{kit.line.place(slot)}")
    == ["A-2", "B-2"]
  expect catalog.slots_wanting("RC0603FR-07100RL").is_empty()
}

test "any piece of a part number finds its reel" (start: u8, length: u8) {
  part = "GRM188R71H104KA93D"
  expect found(part[start % part.size..].first_bytes(length)).contains("cap")
}
