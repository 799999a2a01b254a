test "a plan reads back as it's shown" (plan: Plan) { expect read_plan(plan_text(plan)) == plan }

test "commas and case don't matter" {
  expect read_plan("Sow BEANS c2,hoe a  water b")
    == Plan { jobs: [:sow(:beans, :c2), :hoe(:a), :water(:b)] }
}

fn complaint(text: Str) -> Text {
  plan_text(read_plan(text)) catch e { "{e}" }
}

test complaint {
  ""             => "expected sow, pick, pull, hoe, water or rest, but the plan ends there"
  "hoe a, dig b" => "expected sow, pick, pull, hoe, water or rest, but found \"dig\""
  "sow kale a1"  => "expected lettuce, beans, tomato, pumpkin or flowers, but found \"kale\""
  "sow beans"    => "expected a bed from a1 to c3, but the plan ends there"
  "water a1"     => "expected column a, b or c, but found \"a1\""
}
