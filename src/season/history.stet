// How a season may differ from an earlier one.
part of season

// The seed and the gardeners are part of the history, since an account takes its weather and its
// names from them. It also follows that a plot never passes to another user.
pub spec fn keeps_history(was: Season, now: Season) -> Bool {
  was.seed == now.seed
    and was.round == now.round
    and was.gardeners.is_prefix_of(now.gardeners)
    and was.weeks.size <= now.weeks.size
    and every week in 0..was.weeks.size { identical(now.weeks[week], was.weeks[week]) }
}

// A season is another one if its seed differs, or if it doesn't begin with the gardeners and the
// resolved weeks that were seen.
pub spec fn is_same_season(seen: Season, now: Season) -> Bool {
  seen.seed == now.seed
    and seen.gardeners.is_prefix_of(now.gardeners)
    and seen.weeks.is_prefix_of(now.weeks)
}

// Whether play could have led here from `earlier`.
pub fn Season.could_follow(self, earlier: Season) -> Bool {
  claim if keeps_history(earlier, self) { result }
  claim result == is_same_season(earlier, self)

  @seed == earlier.seed
    and @gardeners.starts_with(earlier.gardeners)
    and @weeks.starts_with(earlier.weeks)
}
