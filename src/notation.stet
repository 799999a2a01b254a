// Plans as gardeners type and read them, such as "sow beans c2, hoe a".
import unicode
import ./ahead { Skip }
import ./deals { Condition, Payment }
import ./garden { Column, Crop, Spot }
import ./plans { Job, Plan }

// `found` is none at the end of the plan.
pub data Misreading { expected: Text, found: Text? }

Misreading is Shown {
  fn text(self) -> Text {
    word = @found else return "expected {@expected}, but the plan ends there"
    "expected {@expected}, but found \"{word}\""
  }
}

type Words { words: List<Text>, at: Size = 0 }

fn Words.is_done(self) -> Bool { @at >= @words.size }

// Takes the next word, which `meaning` has to know.
fn Words.next<T: Plain>(edit self, expected: Str, meaning: fn(Str) -> T?) -> T {
  word = @words.get(@at) else fail Misreading { expected, found: none }
  value = meaning(word) else fail Misreading { expected, found: word }
  @at += 1
  value
}

fn Words.crop(edit self) -> Crop {
  @next("lettuce, beans, tomato, pumpkin or flowers", word => Crop.from_name(word))
}

fn Words.spot(edit self) -> Spot { @next("a bed from a1 to c3", word => Spot.from_name(word)) }

fn Words.column(edit self) -> Column { @next("column a, b or c", word => Column.from_name(word)) }

fn Words.skip(edit self, word: Str) -> Bool {
  if @is_done() or @words[@at] != word { return false }
  @at += 1
  true
}

fn Words.condition(edit self) -> Condition? {
  is_wanted = @skip("if")
  if not is_wanted and not @skip("unless") { return none }
  Condition { crop: @crop(), spot: @spot(), is_wanted }
}

fn Words.payment(edit self, names: [Text]) -> Payment {
  Payment {
    to: @next(
      "a gardener's name",
      word => names.find_where(name => unicode.name_key(name) == word),
    ),
    coins: @next("a number of coins", word => Size.of(try word.to_int())),
    condition: @condition(),
  }
}

type Verb = sow | pick | pull | hoe | water | pay | rest

// Commas are optional, and case doesn't matter. `names` are the gardeners', in their plots' order.
pub fn read_plan(text: Str, names: [Text]) -> Plan {
  claim if succeeds { result.pays_within(names.size) }

  spaced = unicode.name_key(text).replace(",", " ")
  var words = Words { words: spaced.words().map(word => Text(word)) }, plan = Plan {}

  // An empty text is refused, so that a slip can't file an empty plan.
  loop {
    match words.next("sow, pick, pull, hoe, water, pay or rest", word => Verb.from_name(word)) {
      :sow => plan.jobs.push(:sow(words.crop(), words.spot()))
      :pick => plan.jobs.push(:pick(words.spot()))
      :pull => plan.jobs.push(:pull(words.spot()))
      :hoe => plan.jobs.push(:hoe(words.column()))
      :water => plan.jobs.push(:water(words.column()))
      :pay => plan.payments.push(words.payment(names))
      :rest => {}
    }

    if words.is_done() { return plan }
  }
}

fn job_text(job: Job) -> Text {
  match job {
    :sow(crop, spot) => "sow {crop.name} {spot.name}"
    :pick(spot) => "pick {spot.name}"
    :pull(spot) => "pull {spot.name}"
    :hoe(column) => "hoe {column.name}"
    :water(column) => "water {column.name}"
  }
}

fn payment_text(payment: Payment, names: [Text]) -> Text {
  promise = "pay {names[payment.to]} {payment.coins}"
  condition = payment.condition else return promise
  word = if condition.is_wanted { "if" } else { "unless" }
  "{promise} {word} {condition.crop.name} {condition.spot.name}"
}

pub fn plan_text(plan: Plan, names: [Text]) -> Text {
  if plan == Plan {} { return "rest" }
  (plan.jobs.map(job_text) + plan.payments.map(payment => payment_text(payment, names))).join(", ")
}

pub fn skip_text(skip: Skip, names: [Text]) -> Text {
  match skip {
    :job(job, reason) => "{job_text(job)}: {reason.words}"
    :payment(payment) => "{payment_text(payment, names)}: too few coins"
  }
}
