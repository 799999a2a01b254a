// Who gardens which plot, and which user of the machine may speak for them.
import unicode
import unix { Process }

// A name is one word, so that a plan can use it, and has nothing that a terminal would act on.
pub type Name = Text where is_name(it), "has to be one word of letters, digits, - or _"

fn is_name(text: Str) -> Bool {
  var is_on_letter = false
  for c in text.char_list() {
    is_on_letter = unicode.is_letter(c) or (is_on_letter and is_visible_mark(c))
    if not (is_on_letter or c is '0'..='9' | '-' | '_') { return false }
  }

  not text.is_empty()
}

// With a mark that shows nothing, one gardener could pass for another.
fn is_visible_mark(c: Char) -> Bool {
  unicode.category(c) is :nonspacing_mark | :spacing_mark | :enclosing_mark
    and not unicode.is_default_ignorable(c)
}

// `user` is the ID of the user who joined. One user may have several plots.
pub data Gardener { name: Name, user: Int }

pub fn find(gardeners: [Gardener], name: Str) -> Size? {
  claim if result is some(plot) { plot < gardeners.size }

  gardeners.find_where(gardener => unicode.name_key(gardener.name) == unicode.name_key(name))
}

// The right to file and read one plot's plan. Only `seat_of` gives it.
pub type Seat { pub readonly plot: Size }

pub type NoSeat = not_joined | which_one | unknown_name | not_yours

NoSeat is Shown {
  fn text(self) -> Text {
    match self {
      :not_joined => "you have no plot here"
      :which_one => "you have several plots, so choose one with --as NAME"
      :unknown_name => "no gardener has that name"
      :not_yours => "that plot belongs to another user"
    }
  }
}

pub fn seat_of(gardeners: [Gardener], user: Int, name: Text?) -> Seat {
  claim if succeeds {
    result.plot < gardeners.size and gardeners[result.plot].user == user
  }

  if name is some(chosen) {
    plot = find(gardeners, chosen) else fail NoSeat.unknown_name
    if gardeners[plot].user != user { fail NoSeat.not_yours }
    return Seat { plot }
  }

  if gardeners.count(gardener => gardener.user == user) > 1 { fail NoSeat.which_one }
  Seat { plot: gardeners.find_where(gardener => gardener.user == user) else fail NoSeat.not_joined }
}

// The seat of whoever is running the command. `name` is their `--as`.
pub fn my_seat(gardeners: [Gardener], name: Text?) -> Seat {
  seat_of(gardeners, Process.user(), name)
}
