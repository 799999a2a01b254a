// How a season may differ from an earlier one. There are two rules, for two jobs:
// - `keeps_history` is what the game promises of every change that it makes.
// - `continues` is what `wait` asks of a season that it finds, which anyone may have put there. It
//   asks less, since the length of a round doesn't make a season another one.
// The first implies the second, so `wait` never takes its own season for another.
part of season

// The seed and the gardeners are part of the history, since an account takes its weather and its
// names from them. It also follows that a plot never passes to another user.
pub spec fn keeps_history(was: Season, now: Season) -> Bool {
  was.seed == now.seed
    and was.round == now.round
    and was.gardeners.is_prefix_of(now.gardeners)
    and was.weeks.size <= now.weeks.size
    and every week in 0..was.weeks.size { identical(now.weeks[week], was.weeks[week]) }
}

// Whether this is the season that was `seen`, then or later. An older copy doesn't continue a newer
// one that has more gardeners or resolved weeks.
pub spec fn Season.continues(self, seen: Season) -> Bool {
  seen.seed == @seed and seen.gardeners.is_prefix_of(@gardeners) and seen.weeks.is_prefix_of(@weeks)
}

// Whether play could have led here from `earlier`. This is the code for `continues`.
pub fn Season.could_follow(self, earlier: Season) -> Bool {
  claim if keeps_history(earlier, self) { result }
  claim result == @continues(earlier)

  @seed == earlier.seed
    and @gardeners.starts_with(earlier.gardeners)
    and @weeks.starts_with(earlier.weeks)
}
