// Some of these are words of the notation too.
const names: List<Text> = ["Zoë", "if", "pay", "3"]

test "a plan reads back as it's shown" (jobs: List<Job>, payments: List<Payment>) {
  plan = Plan { jobs, payments: payments.map(payment => Payment { ..payment, to: payment.to % 4 }) }
  expect read_plan(plan_text(plan, names), names) == plan
}

test "commas and case don't matter" {
  expect read_plan("Sow BEANS c2,hoe a  water b", names)
    == Plan { jobs: [:sow(:beans, :c2), :hoe(:a), :water(:b)] }
}

fn complaint(text: Str) -> Text {
  plan_text(read_plan(text, names), names) catch e { "{e}" }
}

test complaint {
  ""             => "expected sow, pick, pull, hoe, water, pay or rest, but the plan ends there"
  "hoe a, dig b" => "expected sow, pick, pull, hoe, water, pay or rest, but found \"dig\""
  "sow kale a1"  => "expected lettuce, beans, tomato, pumpkin or flowers, but found \"kale\""
  "sow beans"    => "expected a bed from a1 to c3, but the plan ends there"
  "pay max 3"    => "expected a gardener's name, but found \"max\""
  "pay ZOË -3"   => "expected a number of coins, but found \"-3\""
  "water a1"     => "expected column a, b or c, but found \"a1\""
}

test "a gardener can be paid by name, whatever letter is in it" {
  for code in 0..0x3_0000 {
    letter = Char.of(u32(code)) else continue
    if not unicode.is_letter(letter) { continue }
    name = "{letter}"
    expect read_plan("pay {name} 1", [name]).payments == [Payment { to: 0, coins: 1 }]
  }
}
