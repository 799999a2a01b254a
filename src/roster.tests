import ./notation

const gardeners: List<Gardener> = [
  Gardener { name: "Ann", user: 1000 },
  Gardener { name: "bob", user: 1001 },
  Gardener { name: "cat", user: 1001 },
]

test "a user gets their own plots, and nobody else's" {
  expect seat_of(gardeners, 1000, none).plot == 0
  expect seat_of(gardeners, 1001, "CAT").plot == 2
  expect seat_of(gardeners, 1001, none) fails :which_one
  expect seat_of(gardeners, 1001, "ann") fails :not_yours
  expect seat_of(gardeners, 0, "ann") fails :not_yours
  expect seat_of(gardeners, 1002, none) fails :not_joined
  expect seat_of(gardeners, 1000, "dan") fails :unknown_name
}

test is_name {
  "Zoë-2"     => true
  ""          => false
  "two words" => false
  "a,b"       => false
  "\u{1b}[2J" => false
}

fn chars_of(property: Str) -> List<Char> {
  ranges = unicode.property_ranges(property) else panic("Unicode has this property")
  var chars = List<Char>()
  for range in ranges.chunks(2) {
    for code in range[0]..=range[1] {
      chars.push(Char.of(u32(code)) else panic("no surrogate has this property"))
    }
  }

  chars
}

test "every mark that shows can follow a letter or another mark, and nothing else" {
  unseen = chars_of("Variation_Selector") + ['\u{34f}', '\u{17b4}', '\u{17b5}']
  for mark in chars_of("Mark") {
    for name in ["a{mark}", "2-र{mark}म_", "a\u{308}{mark}", "a{mark}\u{308}"] {
      expect is_name(name) == not unseen.has(mark)
    }

    for before in ["", "a2", "a-", "a_", "a\u{308}2", "a ", "\u{308}", "2\u{308}"] {
      expect not is_name("{before}{mark}a")
    }
  }
}

test "a name has nothing but letters, marks, digits, - and _" {
  allowed = Set.of(chars_of("Letter") + chars_of("Mark") + "0123456789-_".char_list())
  for code in 0..0x3_0000 {
    c = Char.of(u32(code)) else continue
    expect allowed.has(c) or not is_name("a{c}")
  }
}

// Each way of typing `name` can be joined, and means that gardener to `--as` and `pay` too.
fn expect_one_gardener(name: Str) {
  spellings = [Text(name), unicode.lower(name), unicode.upper(unicode.nfd(name))].flat_map(
    cased => [unicode.nfc(cased), unicode.nfd(cased)]
  )
  joined = [Gardener { name: "0", user: 0 }, Gardener { name: Name(name), user: 1 }]
  for typed in spellings {
    expect is_name(typed) and seat_of(joined, 1, typed).plot == 1
    expect notation.read_plan("pay {typed} 1", ["0", name]).payments[0].to == 1
  }
}

test "a letter is the same letter, however its case and accents are typed" {
  // Turkish pairs ı with I, but a name's key has to pair I with i (see NOTES.md).
  for letter in chars_of("Letter") {
    is_plain = unicode.nfd("{letter}") == "{letter}"
      and unicode.upper("{letter}") == "{letter}"
      and unicode.lower("{letter}") == "{letter}"
    if not is_plain and letter != 'ı' { expect_one_gardener("{letter}") }
  }
}

test "a name with any letters and marks means one gardener" (picks: List<(u8, List<u16>)>) {
  letters = "aEëİßᾳरน한".char_list()
  marks = chars_of("Mark").filter(mark => not unicode.is_default_ignorable(mark))
  var name = "Z"
  for (letter, accents) in picks {
    name.push_char(letters[Int(letter) % letters.size])
    for accent in accents { name.push_char(marks[Int(accent) % marks.size]) }
  }

  expect_one_gardener(name)
}
