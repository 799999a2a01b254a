// The whole state of a game, and the rules for when a week closes. It uses no ports, so it's given
// the time.
part arrivals

import bytes { Bytes }
import ./ahead { Fitted, Skip }
import ./calendar { Weeks, season_weeks }
import ./deals
import ./garden { Plot }
import ./growth
import ./plans { Plan, Problem }
import ./roster { Gardener, Seat }
import ./show { Entry }
import ./show_rules
import ./weather { Sky, Weather }
import ./week { Report }

// How long a week stays open in real time.
pub type Round = Duration where 1s <= it <= 365 * 24h, "has to be from a second to a year"

// A week that has resolved, with a report for each plot.
pub data Week {
  closed: Moment,
  reports: List<Report>,
  // By plot. It's empty for a week that closed under rules 1.
  skipped: List<List<Skip>?> = [],
}

// If a plot's plan ahead counted, this is what was skipped, and its report's plan is what was left.
pub fn Week.skipped_by(self, plot: Size) -> List<Skip>? { try @skipped.get(plot) }

spec fn Week.plans(self) -> [Plan?] { @reports.map(report => report.plan) }

spec fn Week.has_no_plan_ahead(self) -> Bool {
  every skipped in @skipped { skipped is none }
}

// Whether `counted` is the plan that was filed, or if none was, what's left of the plan ahead.
spec fn counts(counted: Plan?, filed: Plan?, planned: Plan?, plot: Plot, weather: Weather) -> Bool {
  if filed is none and planned is some(plan) {
    counted is some(left) and ahead.is_left_of(left, plan, plot, weather)
  } else {
    counted == filed
  }
}

// The same, and the week says truly whether it was a plan ahead.
spec fn Week.went_by(self, plot: Int, filed: Plan?, planned: Plan?, start: Plot, sky: Sky) -> Bool {
  0 <= plot < @reports.size
    and plot < @skipped.size
    and counts(@reports[plot].plan, filed, planned, start, sky.weather)
    and (@skipped[plot] is not none) == (filed is none and planned is not none)
}

spec fn Week.plots(self) -> [Plot] { @reports.map(report => report.plot()) }

spec fn had_flowers_next_door(weeks: [Week], plot: Size) -> Bool {
  any past in weeks { week.has_flowers_next_door(past.reports, plot) }
}

// Something said over the fence. It goes to other people's terminals, so it can't control them.
pub type Remark = Text where is_printable(it), "has to be one line of text"
pub data Notice { week: Int, plot: Size, remark: Remark }

fn is_printable(text: Str) -> Bool {
  not text.is_blank() and not text.char_list().any(c => c.is_unsafe_to_print() or c is '\n' | '\t')
}

pub type Season {
  // This tells all twelve weeks' weather and weeds, so it's private.
  seed: Int,
  pub readonly round: Round,
  pub readonly gardeners: List<Gardener> = [],
  pub readonly plots: List<Plot> = [],
  pub readonly weeks: List<Week> = [],
  pub readonly notices: List<Notice> = [],
  // The open week's. It's none before the season starts, and after it ends.
  pub readonly deadline: Moment? = none,
  // The open week's plans, by plot. This is private, which keeps them sealed.
  filed: List<Plan?> = [],
  // The plans ahead for the weeks that haven't closed, by plot and week. They're sealed too.
  left_ahead: Map<(Size, Int), Plan> = Map(),
}
  claim @plots.size == @gardeners.size and @filed.size == @gardeners.size
  claim @weeks.size <= season_weeks and (@deadline is none or @weeks.size < season_weeks)

  // Nobody is in debt, or has promised more than they have.
  claim every plot in 0..@plots.size {
    @plots[plot].coins >= 0
      and if @filed[plot] is some(plan) { deals.can_afford(plan.payments, @plots[plot].coins) }
  }

  // A plan can still be carried out for as long as it stands, whatever the others plan.
  claim every plot in 0..@plots.size {
    if @filed[plot] is some(plan) {
      plan.problem(@plots[plot]) is none and plan.pays_within(@plots.size)
    }
  }

  // A plan ahead is between gardeners who have joined, and isn't kept once its week has closed.
  claim every key, plan in @left_ahead {
    key.0 < @plots.size and key.1 > @weeks.size and plan.pays_within(@plots.size)
  }

  // Everyone has a neighbor, and no pumpkin gets ahead without a neighbor's flowers.
  claim @gardeners.size >= 2 or (@deadline is none and @weeks.is_empty())
  claim every week in @weeks { week.reports.size == @gardeners.size }

  // allow(slow-guard): a plot has nine beds, and a season has twelve weeks
  claim every plot in 0..@plots.size {
    @plots[plot].beds.all(bed => bed.pumpkin_pounds() <= @weeks.size * growth.most_pounds_alone)
      or had_flowers_next_door(@weeks, plot)
  }

  // What happened in a week never changes.
  claim every method { keeps_history(old self, self) }

  // The plots only change as a week closes, and its deadline never moves.
  claim every method {
    if (old self).has_started() and @weeks.size == old @weeks.size {
      @plots == old @plots and @deadline == old @deadline
    }
  }

  // The plots and purses are then just as its reports say.
  claim every method {
    if old @weeks.size < @weeks.size { @plots == @weeks[@weeks.size - 1].plots() }
  }

  // A week is open for a whole round from when the one before it closed.
  claim every method {
    if old @weeks.size < @weeks.size < season_weeks {
      @deadline == @weeks[@weeks.size - 1].closed + @round
    }
  }

  // Whatever a clock says, no week is due before the deadline that everyone was last shown.
  claim every method {
    if old @deadline is some(shown) and @deadline is some(end) { shown <= end }
  }

  // Nothing but filing and the deadline closes a week, or touches a plan or a plot.
  claim every pub method except [file, catch_up] {
    @weeks.size == old @weeks.size
      and (old @filed).is_prefix_of(@filed)
      and (old @plots).is_prefix_of(@plots)
  }

  // Nothing but `plan_ahead` touches a plan ahead before its week closes.
  claim every pub method except [plan_ahead] { @keeps_plans_ahead(old self) }

Season is Bytes { is_saved = true }

pub fn Season.encode(self) -> List<u8> {
  claim decode(result) == self

  bytes.encode(self)
}

pub fn decode(saved: [u8]) -> Season? { bytes.try_decode<Season>(saved) }

// The seed and the gardeners are part of the history, since an account takes its weather and its
// names from them. It also follows that a plot never passes to another user.
pub spec fn keeps_history(was: Season, now: Season) -> Bool {
  was.seed == now.seed
    and was.round == now.round
    and was.gardeners.is_prefix_of(now.gardeners)
    and was.weeks.size <= now.weeks.size
    and every week in 0..was.weeks.size { identical(now.weeks[week], was.weeks[week]) }
}

spec fn Season.planned(self, plot: Size, week: Int) -> Plan? { @left_ahead.get((plot, week)) }

spec fn Season.keeps_plans_ahead(self, was: Season) -> Bool {
  every key: (Size, Int) {
    if key.1 > @weeks.size { @left_ahead.get(key) == was.left_ahead.get(key) }
  }
}

// A season is another one if its seed differs, or if it doesn't begin with the gardeners and the
// resolved weeks that were seen.
pub spec fn is_same_season(seen: Season, now: Season) -> Bool {
  seen.seed == now.seed
    and seen.gardeners.is_prefix_of(now.gardeners)
    and seen.weeks.is_prefix_of(now.weeks)
}

// Whether play could have led here from `earlier`.
pub fn Season.could_follow(self, earlier: Season) -> Bool {
  claim if keeps_history(earlier, self) { result }
  claim result == is_same_season(earlier, self)

  @seed == earlier.seed
    and @gardeners.starts_with(earlier.gardeners)
    and @weeks.starts_with(earlier.weeks)
}

// Two seasons that differ in nothing but what's in one plot's open plan, and in what plans ahead it
// has, if any. Whatever the others are shown has to be the same for both.
pub spec fn differ_in_a_plan(one: Season, other: Season, plot: Size) -> Bool {
  plot < one.filed.size
    and plot < other.filed.size
    and (one.filed[plot] is none) == (other.filed[plot] is none)
    and other.filed == one.filed.with_item_at(plot, other.filed[plot])
    and (one.seed, one.round, one.deadline) == (other.seed, other.round, other.deadline)
    and identical(one.gardeners, other.gardeners)
    and identical(one.plots, other.plots)
    and identical(one.weeks, other.weeks)
    and identical(one.notices, other.notices)
    and every key: (Size, Int) {
      key.0 == plot or one.left_ahead.get(key) == other.left_ahead.get(key)
    }
}

pub type Refusal =
  | name_taken
  | already_started
  | too_few_gardeners
  | not_started
  | not_open_yet
  | late
  | too_many_jobs_ahead
  | over

Refusal is Shown {
  fn text(self) -> Text {
    match self {
      :name_taken => "another gardener has that name"
      :already_started => "the season has already started"
      :too_few_gardeners => "it takes two gardeners to start"
      :not_started => "the season hasn't started"
      :not_open_yet => "that week hasn't opened yet"
      :late => "that week has closed"
      :too_many_jobs_ahead => "a plan ahead can have up to {ahead.most_jobs} jobs"
      :over => "the season is over"
    }
  }
}

pub fn Season.new(seed: Int, round: Round) -> Season { Season { seed, round } }

pub fn Season.has_started(self) -> Bool { @deadline is not none or not @weeks.is_empty() }

// Weeks count from 1.
pub fn Season.next_week(self) -> Int { @weeks.size + 1 }

pub fn Season.sky(self, week: Int) -> Sky { weather.sky_of(@seed, week) }

// The seed is a secret until the last week has resolved.
pub fn Season.replay_seed(self) -> Int? {
  claim if result is some(seed) { seed == @seed and @deadline is none and @has_started() }

  if @weeks.size == season_weeks { @seed } else { none }
}

pub fn Season.names(self) -> List<Text> { @gardeners.map(gardener => Text(gardener.name)) }

// The show's results.
pub fn Season.entries(self) -> List<Entry> {
  claim every entry in result {
    if entry.has_rosette() { had_flowers_next_door(@weeks, entry.plot) }
  }

  claim show_rules.is_fair(result, @plots)

  show.judge(@plots)
}

pub fn Season.has_filed(self, plot: Size) -> Bool { @filed[plot] is not none }

// The plan that counted in a closed week, or that stands in the open one.
pub fn Season.own_plan(self, seat: Seat, week: Int) -> Plan? { @plan_of(seat.plot, week) }

fn Season.plan_of(self, plot: Size, week: Int) -> Plan? {
  require 1 <= week <= @next_week()

  if week <= @weeks.size { @weeks[week - 1].reports[plot].plan } else { @filed[plot] }
}

// It's none once the week has closed.
pub fn Season.own_plan_ahead(self, seat: Seat, week: Int) -> Plan? {
  @left_ahead.get((seat.plot, week))
}

// Gives each of the weeks this plan ahead, in place of its old one. An empty plan removes theirs.
pub fn Season.plan_ahead(edit self, seat: Seat, weeks: Weeks, plan: Plan) {
  require seat.plot < @gardeners.size
  proved require @next_week() <= weeks.first and plan.pays_within(@gardeners.size)
  claim succeeds == (plan.jobs.size <= 8)

  // All of its weeks change or none does, and nothing else. So it isn't filing.
  claim if fails { identical(self, old self) }
  claim if succeeds {
    every key: (Size, Int) {
      @left_ahead.get(key)
        == if key.0 == seat.plot and weeks.first <= key.1 <= weeks.last {
          if plan == Plan {} { none } else { some(plan) }
        } else {
          (old @left_ahead).get(key)
        }
    }
  }

  claim identical(self, Season { ..old self, left_ahead: @left_ahead })

  if plan.jobs.size > ahead.most_jobs { fail Refusal.too_many_jobs_ahead }
  for week in weeks.first..=weeks.last {
    if plan == Plan {} {
      @left_ahead.swap_remove((seat.plot, week))
    } else {
      @left_ahead[(seat.plot, week)] = plan
    }
  }
}

// The reports that the open week would have with this plan, or week 1 before the start. The others
// do nothing and no weeds blow in, since their plans and the wind are secrets until it closes.
pub fn Season.try_plan(self, seat: Seat, plan: Plan) -> List<Report> {
  require seat.plot < @gardeners.size
  proved require plan.pays_within(@gardeners.size)

  // It takes the plans that `file` does, for as long as there's a week left.
  claim (fails Refusal.over) == (@weeks.size == 12)
  claim succeeds == (@weeks.size < 12 and plan.is_workable(@plots[seat.plot]))
  claim if fails Problem(problem) { plan.problem(@plots[seat.plot]) == problem }

  // It's the open week in still air, with no plan but this one.
  claim if succeeds {
    week.is_outcome(result, @plots, Sky { weather: @sky(@next_week()).weather })
      and result.size == @plots.size
      and every plot, report in result {
        report.plan == if plot == seat.plot { some(plan) } else { none }
      }
  }

  if @weeks.size == season_weeks { fail Refusal.over }
  if plan.problem(@plots[seat.plot]) is some(problem) { fail problem }

  var alone: List<Plan?> = List.filled(@plots.size, none)
  alone[seat.plot] = plan
  week.resolve(@plots, alone, Sky { weather: @sky(@next_week()).weather })
}

// If the week closes with the plan that was tried, and nobody else does anything, it goes as the
// try did, but for the weeds that blow in.
pub proof fn tries_come_true(game: Season, seat: Seat, plan: Plan, closed: Week) {
  require seat.plot < game.gardeners.size, plan.pays_within(game.gardeners.size)
  require game.resolves_to(closed.reports)
  require every plot, report in closed.reports {
    (report.plan else Plan {}) == if plot == seat.plot { plan } else { Plan {} }
  }

  claim if game.try_plan(seat, plan) returns tried { week.foretells(tried, closed.reports) }

  if game.try_plan(seat, plan) returns tried {
    week.is_foretold(tried, closed.reports, game.plots, game.sky(game.next_week()))
  }
}

// Two seasons with the same map and the same weather for the open week. They may have any plans,
// plans ahead and wind.
pub spec fn look_alike(one: Season, other: Season) -> Bool {
  identical(one.gardeners, other.gardeners)
    and identical(one.plots, other.plots)
    and one.next_week() == other.next_week()
    and one.sky(one.next_week()).weather == other.sky(other.next_week()).weather
}

pub fn Season.join(edit self, gardener: Gardener) {
  if @has_started() { fail Refusal.already_started }
  if roster.find(@gardeners, gardener.name) is not none { fail Refusal.name_taken }

  @gardeners.push(gardener)
  @plots.push(Plot {})
  @filed.push(none)
}

pub fn Season.start(edit self, now: Moment) {
  claim if succeeds { @deadline == now + @round }

  if @has_started() { fail Refusal.already_started }
  if @gardeners.size < 2 { fail Refusal.too_few_gardeners }

  @deadline = now + @round
}

pub fn Season.say(edit self, seat: Seat, remark: Remark) {
  @notices.push(Notice { week: @next_week(), plot: seat.plot, remark })
}

// When the open week began.
fn Season.opened(self) -> Moment? { (try @deadline) - @round }

// The only place where a week resolves. The result depends on the plots, the plans and the sky, and
// neither on the time nor on who is asking.
fn Season.close_week(edit self, at: Moment) {
  proved require @opened() is some(opening) and opening <= at
  claim @weeks == old @weeks + [(old self).outcome(at)]
  claim @plots == (old self).outcome(at).plots()
  claim every plan in @filed { plan is none }
  claim (old self).resolves_to(@weeks[old @weeks.size].reports)
  claim (old self).is_counted_in(@weeks[old @weeks.size])
  claim @keeps_plans_ahead(old self)
  claim if (every plan in old @filed { plan is not none }) {
    @weeks[old @weeks.size].plans() == old @filed and @weeks[old @weeks.size].has_no_plan_ahead()
  }

  resolved = @outcome(at)
  @plots = resolved.reports.map(report => report.plot())
  @weeks.push(resolved)
  @filed = List.filled(@plots.size, none)
  @left_ahead.retain(((_, week), _) => week > @weeks.size)
  @deadline = if @weeks.size < season_weeks { at + @round } else { none }
}

fn Season.outcome(self, at: Moment) -> Week {
  stand_ins = List.filled_by(@plots.size, plot => @stand_in(plot))
  counted = List.filled_by(@plots.size, plot => @filed[plot] else stand_ins[plot]?.left)
  Week {
    closed: at,
    reports: week.resolve(@plots, counted, @sky(@next_week())),
    skipped: stand_ins.map(fitted => fitted?.skipped),
  }
}

// A plan ahead only counts for a gardener who hasn't filed, and so only at the deadline.
fn Season.stand_in(self, plot: Size) -> Fitted? {
  if @has_filed(plot) { return none }
  plan = try @left_ahead.get((plot, @next_week()))
  ahead.fit(plan, @plots[plot], @sky(@next_week()).weather)
}

// Whether these are the reports that the open week has with the plans that they name.
spec fn Season.resolves_to(self, reports: [Report]) -> Bool {
  week.is_outcome(reports, @plots, @sky(@next_week()))
}

// Whether this, the open week as it closed, went by the plans that stand.
spec fn Season.is_counted_in(self, closed: Week) -> Bool {
  every plot in 0..@plots.size {
    planned = @planned(plot, @next_week())
    closed.went_by(plot, @filed[plot], planned, @plots[plot], @sky(@next_week()))
  }
}

// Whether a later week went by nothing but the plans ahead that `was` had for it.
spec fn Season.was_away(self, was: Season, index: Int) -> Bool {
  1 <= index < @weeks.size and every plot, report in @weeks[index - 1].reports {
    @weeks[index].went_by(plot, none, was.planned(plot, index + 1), report.plot(), @sky(index + 1))
  }
}

pub fn Season.is_overdue(self, now: Moment) -> Bool { @deadline is some(end) and now >= end }

// The week that's open once those that are overdue have closed, or else the last one.
pub fn Season.week_at(self, now: Moment) -> Int {
  var week = min(@next_week(), season_weeks)
  var end = @deadline else return week
  while week < season_weeks and now >= end {
    week += 1
    end += @round
  }

  week
}

// Closes each week whose deadline has passed. It's closed as of that deadline and not of `now`, so
// it makes no difference when anyone notices.
pub fn Season.catch_up(edit self, now: Moment) {
  claim not @is_overdue(now)
  claim if not (old self).is_overdue(now) { identical(self, old self) }
  claim @closed_on_time(old self, now)

  // The standing plans count for their own week, and for no later one.
  claim if (old self).is_overdue(now) {
    @weeks.size > old @weeks.size
      and (old self).resolves_to(@weeks[old @weeks.size].reports)
      and (old self).is_counted_in(@weeks[old @weeks.size])
  }

  claim if (old self).is_overdue(now) {
    every plan in @filed { plan is none }
  }

  claim every index in old @weeks.size + 1..@weeks.size { @was_away(old self, index) }

  // Each of those later weeks begins with the plots that the one before it left.
  claim every index in old @weeks.size + 1..@weeks.size {
    week.is_outcome(@weeks[index].reports, @weeks[index - 1].plots(), @sky(index + 1))
  }

  while @deadline is some(end) and now >= end {
    invariant @deadline is none or @deadline == @due(old self, @weeks.size)
    invariant if @weeks.size == old @weeks.size {
      identical(self, old self)
    } else {
      (old self).resolves_to(@weeks[old @weeks.size].reports)
        and (old self).is_counted_in(@weeks[old @weeks.size])
        and every plan in @filed { plan is none }
    }

    invariant @keeps_plans_ahead(old self)

    @close_week(end)
  }
}

pub spec fn Season.caught_up(self, now: Moment) -> Season {
  var later = self
  later.catch_up(now)
  later
}

// Each week that has closed since `was` did so at its deadline, which had come.
spec fn Season.closed_on_time(self, was: Season, now: Moment) -> Bool {
  every index in was.weeks.size..@weeks.size {
    @weeks[index].closed <= now and @weeks[index].closed == @due(was, index)
  }
}

spec fn Season.due(self, was: Season, index: Int) -> Moment? {
  if index <= was.weeks.size { was.deadline } else { @weeks[index - 1].closed + was.round }
}

// Files a plan for `week`, or replaces one, and closes the week if it was the last to be filed.
pub fn Season.file(edit self, seat: Seat, week: Int, plan: Plan, now: Moment) {
  require seat.plot < @gardeners.size
  proved require plan.pays_within(@gardeners.size)

  // The plan counts whole, for the week that it names, or else nothing changes.
  claim if succeeds {
    week == (old self).next_week() and @own_plan(seat, week) == plan
  }

  claim if fails { identical(self, old self) }
  claim if succeeds {
    every other in 0..@gardeners.size {
      other == seat.plot or @plan_of(other, week) == (old self).plan_of(other, week)
    }
  }

  // It's called late just if it is, and a workable plan that's on time is taken.
  claim (fails Refusal.late) == (old self).has_closed(week, now)
  claim succeeds
    == (old @deadline is some(end)
      and now < end
      and week == old @weeks.size + 1
      and plan.problem(old @plots[seat.plot]) is none)

  // What's wrong with a plan is judged by its own plot, and so gives away nothing of the others'.
  claim if fails Problem(problem) { plan.problem(old @plots[seat.plot]) == problem }

  // A plan that's taken changes nothing else, unless it closes the week with the plans that stand.
  claim if succeeds {
    spec standing = (old @filed).with_item_at(seat.plot, plan)
    if @weeks.size < week {
      @filed == standing and @plots == old @plots and @deadline == old @deadline
    } else {
      @weeks[week - 1].closed == max(now, (old self).opened() else now)
        and (old self).resolves_to(@weeks[week - 1].reports)
        and @weeks[week - 1].plans() == standing
        and every open in @filed { open is none }
    }
  }

  // No plan ahead counts before the deadline.
  claim every index in old @weeks.size..@weeks.size { @weeks[index].has_no_plan_ahead() }

  // The week closes just if everyone else had filed.
  claim if succeeds {
    spec is_last = every other in 0..@gardeners.size {
      other == seat.plot or (old self).has_filed(other)
    }

    @weeks.size == old @weeks.size + if is_last { 1 } else { 0 }
  }

  if week <= @weeks.size or (week == @next_week() and @is_overdue(now)) { fail Refusal.late }
  if not @has_started() { fail Refusal.not_started }
  if week > @next_week() { fail Refusal.not_open_yet }
  opening = @opened() else fail Refusal.not_open_yet
  if plan.problem(@plots[seat.plot]) is some(problem) { fail problem }

  @filed[seat.plot] = plan

  // A clock that's behind can't close a week before it opened.
  if @filed.all(filed => filed is not none) { @close_week(max(now, opening)) }
}

spec fn Season.has_closed(self, week: Int, now: Moment) -> Bool {
  week <= @weeks.size or (week == @weeks.size + 1 and @deadline is some(end) and end <= now)
}
