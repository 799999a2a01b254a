// The season's length, and the ways in which a command names its weeks.

pub const season_weeks = 12

pub type WeekNumber = Int where 1 <= it <= season_weeks

pub data Weeks { first: Int, last: Int } where 1 <= first <= last <= season_weeks

pub Weeks is Shown, FromText {
  misfit = "has to be a week or a range of weeks from 1 to 12, such as 5 or 5-7"

  fn text(self) -> Text { "{@first}-{@last}" }

  fn read(text: Str) -> Weeks? {
    (start, end) = text.cut('-')
    first = try start.parse_digits(10)
    last = try (end else start).parse_digits(10)
    if 1 <= first <= last <= season_weeks { Weeks { first, last } } else { none }
  }
}
