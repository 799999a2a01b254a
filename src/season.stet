// The whole state of a game, and what's always true of it. It uses no ports, so it's given the
// time. The rules for closing a week are in season/closing.stet, and the claims' terms in
// season/specs.stet.
part season/arrivals, season/closing, season/history, season/specs, season/trying

import bytes { Bytes }
import ./ahead { Fitted, Skip }
import ./calendar { Weeks, season_weeks }
import ./deals
import ./garden { Plot }
import ./growth
import ./plans { Plan, Problem }
import ./roster { Gardener, Seat }
import ./show { Entry }
import ./show_rules
import ./weather { Sky, Weather }
import ./week { Report }

// How long a week stays open in real time.
pub type Round = Duration where 1s <= it <= 365 * 24h, "has to be from a second to a year"

// A week that has resolved, with a report for each plot.
pub data Week {
  closed: Moment,
  reports: List<Report>,
  // By plot, and none unless its plan ahead counted. It's empty for a week that closed under
  // rules 1.
  skipped: List<List<Skip>?> = [],
}

// Whether a plot's plan ahead counted. Its report's plan is then what was left of that.
pub fn Week.was_planned_ahead(self, plot: Size) -> Bool { @skipped.get(plot) is some(some(_)) }

pub fn Week.skipped_by(self, plot: Size) -> [Skip] {
  if @skipped.get(plot) is some(some(skipped)) { skipped } else { [] }
}

// Something said over the fence. It goes to other people's terminals, so it can't control them.
pub type Remark = Text where is_printable(it), "has to be one line of text"
pub data Notice { week: Int, plot: Size, remark: Remark }

fn is_printable(text: Str) -> Bool {
  not text.is_blank() and not text.char_list().any(c => c.is_unsafe_to_print() or c is '\n' | '\t')
}

pub type Season {
  // This tells all twelve weeks' weather and weeds, so it's private.
  seed: Int,
  pub readonly round: Round,
  pub readonly gardeners: List<Gardener> = [],
  pub readonly plots: List<Plot> = [],
  pub readonly weeks: List<Week> = [],
  pub readonly notices: List<Notice> = [],
  // The open week's. It's none before the season starts, and after it ends.
  pub readonly deadline: Moment? = none,
  // The open week's plans, by plot. This is private, which keeps them sealed.
  filed: List<Plan?> = [],
  // The plans ahead for the weeks that haven't closed, by plot and week. They're sealed too.
  left_ahead: Map<(Size, Int), Plan> = Map(),
}
  claim @plots.size == @gardeners.size and @filed.size == @gardeners.size
  claim @weeks.size <= season_weeks and (@deadline is none or @weeks.size < season_weeks)

  // Nobody is in debt, or has promised more than they have.
  claim every plot in 0..@plots.size {
    @plots[plot].coins >= 0
      and if @filed[plot] is some(plan) { deals.can_afford(plan.payments, @plots[plot].coins) }
  }

  // A plan can still be carried out for as long as it stands, whatever the others plan.
  claim every plot in 0..@plots.size {
    if @filed[plot] is some(plan) {
      plan.problem(@plots[plot]) is none and plan.pays_within(@plots.size)
    }
  }

  // A plan ahead is between gardeners who have joined, and isn't kept once its week has closed.
  claim every key, plan in @left_ahead {
    key.0 < @plots.size and key.1 > @weeks.size and plan.pays_within(@plots.size)
  }

  // Everyone has a neighbor, and no pumpkin gets ahead without a neighbor's flowers.
  claim @gardeners.size >= 2 or (@deadline is none and @weeks.is_empty())
  claim every week in @weeks { week.reports.size == @gardeners.size }

  // allow(slow-guard): a plot has nine beds, and a season has twelve weeks
  claim every plot in 0..@plots.size {
    @plots[plot].beds.all(bed => bed.pumpkin_pounds() <= @weeks.size * growth.most_pounds_alone)
      or had_flowers_next_door(@weeks, plot)
  }

  // What happened in a week never changes.
  claim every method { keeps_history(old self, self) }

  // The plots only change as a week closes, and its deadline never moves.
  claim every method {
    if (old self).has_started() and @weeks.size == old @weeks.size {
      @plots == old @plots and @deadline == old @deadline
    }
  }

  // The plots and purses are then just as its reports say.
  claim every method {
    if old @weeks.size < @weeks.size { @plots == @weeks[@weeks.size - 1].plots() }
  }

  // A week is open for a whole round from when the one before it closed.
  claim every method {
    if old @weeks.size < @weeks.size < season_weeks {
      @deadline == @weeks[@weeks.size - 1].closed + @round
    }
  }

  // Whatever a clock says, no week is due before the deadline that everyone was last shown.
  claim every method {
    if old @deadline is some(shown) and @deadline is some(end) { shown <= end }
  }

  // Nothing but filing and the deadline closes a week, or touches a plan or a plot.
  claim every pub method except [file, catch_up] {
    @weeks.size == old @weeks.size
      and (old @filed).is_prefix_of(@filed)
      and (old @plots).is_prefix_of(@plots)
  }

  // Nothing but `plan_ahead` touches a plan ahead before its week closes.
  claim every pub method except [plan_ahead] { @keeps_plans_ahead(old self) }

Season is Bytes { is_saved = true }

pub fn Season.encode(self) -> List<u8> {
  claim decode(result) == self

  bytes.encode(self)
}

pub fn decode(saved: [u8]) -> Season? { bytes.try_decode<Season>(saved) }

pub type Refusal =
  | name_taken
  | already_started
  | too_few_gardeners
  | not_started
  | not_open_yet
  | late
  | too_many_jobs_ahead
  | over

Refusal is Shown {
  fn text(self) -> Text {
    match self {
      :name_taken => "another gardener has that name"
      :already_started => "the season has already started"
      :too_few_gardeners => "it takes two gardeners to start"
      :not_started => "the season hasn't started"
      :not_open_yet => "that week hasn't opened yet"
      :late => "that week has closed"
      :too_many_jobs_ahead => "a plan ahead can have up to {ahead.most_jobs} jobs"
      :over => "the season is over"
    }
  }
}

pub fn Season.new(seed: Int, round: Round) -> Season { Season { seed, round } }

pub fn Season.has_started(self) -> Bool { @deadline is not none or not @weeks.is_empty() }

// Weeks count from 1.
pub fn Season.next_week(self) -> Int { @weeks.size + 1 }

pub fn Season.sky(self, week: Int) -> Sky { weather.sky_of(@seed, week) }

// The seed is a secret until the last week has resolved.
pub fn Season.replay_seed(self) -> Int? {
  claim if result is some(seed) { seed == @seed and @deadline is none and @has_started() }

  if @weeks.size == season_weeks { @seed } else { none }
}

pub fn Season.names(self) -> List<Text> { @gardeners.map(gardener => Text(gardener.name)) }

// The show's results.
pub fn Season.entries(self) -> List<Entry> {
  claim every entry in result {
    if entry.has_rosette() { had_flowers_next_door(@weeks, entry.plot) }
  }

  claim show_rules.is_fair(result, @plots)

  show.judge(@plots)
}

pub fn Season.has_filed(self, plot: Size) -> Bool { @filed[plot] is not none }

// The plan that counted in a closed week, or that stands in the open one.
pub fn Season.own_plan(self, seat: Seat, week: Int) -> Plan? { @plan_of(seat.plot, week) }

fn Season.plan_of(self, plot: Size, week: Int) -> Plan? {
  require 1 <= week <= @next_week()

  if week <= @weeks.size { @weeks[week - 1].reports[plot].plan } else { @filed[plot] }
}

// It's none once the week has closed.
pub fn Season.own_plan_ahead(self, seat: Seat, week: Int) -> Plan? {
  @left_ahead.get((seat.plot, week))
}

// Gives each of the weeks this plan ahead, in place of its old one. An empty plan removes theirs.
pub fn Season.plan_ahead(edit self, seat: Seat, weeks: Weeks, plan: Plan) {
  require seat.plot < @gardeners.size
  proved require @next_week() <= weeks.first and plan.pays_within(@gardeners.size)

  // The 8 is RULES.txt's. It's written out so that a slip in `ahead.most_jobs` can't change both.
  claim succeeds == (plan.jobs.size <= 8)

  // All of its weeks change or none does, and nothing else. So it isn't filing.
  claim if fails { identical(self, old self) }
  claim if succeeds {
    every key: (Size, Int) {
      @left_ahead.get(key)
        == if key.0 == seat.plot and weeks.first <= key.1 <= weeks.last {
          if plan == Plan {} { none } else { some(plan) }
        } else {
          (old @left_ahead).get(key)
        }
    }
  }

  claim identical(self, Season { ..old self, left_ahead: @left_ahead })

  if plan.jobs.size > ahead.most_jobs { fail Refusal.too_many_jobs_ahead }
  for week in weeks.first..=weeks.last {
    if plan == Plan {} {
      @left_ahead.swap_remove((seat.plot, week))
    } else {
      @left_ahead[(seat.plot, week)] = plan
    }
  }
}

pub fn Season.join(edit self, gardener: Gardener) {
  if @has_started() { fail Refusal.already_started }
  if roster.find(@gardeners, gardener.name) is not none { fail Refusal.name_taken }

  @gardeners.push(gardener)
  @plots.push(Plot {})
  @filed.push(none)
}

pub fn Season.start(edit self, now: Moment) {
  claim if succeeds { @deadline == now + @round }

  if @has_started() { fail Refusal.already_started }
  if @gardeners.size < 2 { fail Refusal.too_few_gardeners }

  @deadline = now + @round
}

pub fn Season.say(edit self, seat: Seat, remark: Remark) {
  @notices.push(Notice { week: @next_week(), plot: seat.plot, remark })
}
