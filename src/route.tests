import ./fixtures { kit_of }

fn places(kit: Kit) -> Text { route(kit).map(slot => "{kit.line.place(slot)}").join(" ") }

test "banks go by name and slots by number, whatever the files' order" {
  kit = kit_of("r1,R,50,T2,9", "T10,1,R,1 T2,10,R,1 REAR,1,R,1 T2,2,R,1 FRONT,5,R,1")
  expect places(kit) == "FRONT-5 REAR-1 T2-2 T2-9 T2-10 T10-1"
}

test "banks that are named by machine and side go machine by machine" {
  kit = kit_of("", "2F,1,R,1 1R,1,R,1 2R,1,R,1 1F,1,R,1 M10T1,1,R,1 M2T1,1,R,1")
  expect places(kit) == "1F-1 1R-1 2F-1 2R-1 M2T1-1 M10T1-1"
}

type Letter = f | r | t

// A bank's name is made of letters and numbers in turn, and may begin or end with either.
data BankPlan { first: u8?, middle: List<(Letter, u8)>, last: Letter?, width: u8 }

fn BankPlan.name(self) -> Text {
  var name = @first.map(number => number.zero_pad(@width % 4)) else ""
  for (letter, number) in @middle { name += letter.name + number.zero_pad(@width % 4) }
  (name + (@last?.name else "")).upper_ascii()
}

// Numbers go by their values, and come before letters.
fn BankPlan.rank(self) -> List<Int> {
  var rank = List<Int>()
  if @first is some(number) { rank.push(number) }
  for (letter, number) in @middle { rank.extend([256 + Int(letter), Int(number)]) }
  if @last is some(letter) { rank.push(256 + Int(letter)) }
  rank
}

test "banks go by their letters and numbers, from the left" (plans: List<BankPlan>) {
  ranks = Map.of(plans.filter(plan => plan.name() != ""), plan => (plan.name(), plan.rank()))
  banks = ranks.keys()

  // Two of the names may spell the same bank, so each has a slot of its own.
  kit = kit_of("", List.filled_by(banks.size, at => "{banks[at]},{at},R,1").join(" "))
  expect route(kit).map(slot => ranks[kit.line.place(slot).bank]) == ranks.values().sorted()
}

test "a bank comes before those that it gives reels to" {
  kit = kit_of("r1,R,50,C,1 c1,C,50,B,2", "A,1,C,1 B,1,R,1 D,1,X,1", "A-1=c1 B-1=r1")
  expect places(kit) == "C-1 B-1 B-2 A-1 D-1"
}

test "banks that give reels to the same bank go by name, whatever the files' order" {
  job = each("A,1,R,1 A,2,C,1", "A,2,C,1 A,1,R,1")
  kit = kit_of("r1,R,50,T2,1 c1,C,50,T10,1", job, "A-1=r1 A-2=c1")
  expect places(kit) == "T2-1 T10-1 A-1 A-2"
}

test "banks that swap reels are still visited once each" {
  kit = kit_of("r1,R,50,A,1 c1,C,50,B,1", "A,2,C,1 B,2,R,1", "A-2=c1 B-2=r1")
  expect places(kit) == "B-1 B-2 A-1 A-2"
}

test "a line with no slots has an empty route" { expect places(kit_of("r1,R,50,,", "")) == "" }
