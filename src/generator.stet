// A generator, the hours that it's planned to run, their marks, and its minimum running and resting
// times.
import ./amounts { Boundary, Hour, Hours, Kw, RunningCost, StartCost, hours_in_day, max_hours }
import ./stretch { Stretch, stretches_where }

pub type Name = Text where is_name(it), "must be one line that isn't blank"

fn is_name(text: Str) -> Bool {
  not text.chars.all(char => char.is_space())
    and not text.chars.any(char => char.is_unsafe_to_print())
}

// The state that a generator is in at midnight, and how many whole hours it has been in it.
pub data Carried { is_on: Bool, hours: Hours }

// What the manager has fixed about an hour, which neither a toggle nor a suggestion may change.
pub type Mark = unmarked | out_of_service | must_run

pub fn Mark.allows(self, is_on: Bool) -> Bool {
  match self {
    :unmarked => true
    :out_of_service => not is_on
    :must_run => is_on
  }
}

pub const no_marks: [Mark; hours_in_day] = [:unmarked; hours_in_day]

pub data Generator {
  name: Name,
  min_kw: Kw,
  max_kw: Kw,
  running_cost: RunningCost,
  start_cost: StartCost,
  min_hours_on: Hours,
  min_hours_off: Hours,
  carried: Carried,
  is_on: [Bool; hours_in_day],
  marks: [Mark; hours_in_day] = no_marks,
}
  where min_kw <= max_kw, "has a minimum output above its maximum",
    every hour in 0..hours_in_day { marks[hour].allows(is_on[hour]) },
    "has a mark that contradicts its on and off"

// What the manager relies on a mark for.
pub proof fn marks_are_obeyed(generator: Generator, hour: Hour) {
  claim if generator.marks[hour] is :out_of_service { not generator.is_on[hour] }
  claim if generator.marks[hour] is :must_run { generator.is_on[hour] }
}

// Gives an hour a mark and a state, whatever it had before.
pub fn Generator.set_hour(edit self, hour: Hour, mark: Mark, is_on: Bool) {
  require mark.allows(is_on)

  @marks[hour] = :unmarked
  @is_on[hour] = is_on
  @marks[hour] = mark
}

// Takes another day's on and off where the marks allow it. Returns how many hours they refuse.
pub fn Generator.copy_hours(edit self, wanted: [Bool; hours_in_day]) -> Int {
  claim self == Generator { ..old self, is_on: @is_on }
  claim every hour, mark in @marks {
    @is_on[hour] == if mark is :unmarked { wanted[hour] } else { (old @is_on)[hour] }
  }

  var refused = 0
  for hour, is_on in wanted {
    if @marks[hour].allows(is_on) { @is_on[hour] = is_on } else { refused += 1 }
  }

  refused
}

pub fn Generator.stretches_marked(self, mark: Mark) -> List<Stretch> {
  claim every hour: Hour {
    (@marks[hour] == mark) == any stretch in result { stretch.from <= hour < stretch.to }
  }

  claim every stretch in result {
    (stretch.from == 0 or @marks[stretch.from - 1] != mark)
      and (stretch.to == hours_in_day or @marks[stretch.to] != mark)
  }

  stretches_where(hour => @marks[hour] == mark)
}

// Sets a mark and the state that goes with it. If the hour has that mark, it's cleared from there
// to the end of its stretch instead.
pub fn Generator.toggle_mark(edit self, at: Hour, mark: Mark) {
  require mark is not :unmarked

  stretches = @stretches_marked(mark)
  if stretches.first_where(each => each.has(at)) is some(marked) {
    for hour in at..marked.to { @marks[hour] = :unmarked }
  } else {
    @set_hour(at, mark, mark is :must_run)
  }
}

pub fn Generator.begins_out_of_service(self) -> Bool { @marks[0] is :out_of_service }

pub fn Generator.ends_out_of_service(self) -> Bool { @marks[hours_in_day - 1] is :out_of_service }

// Whether the generator is known to be in this state in an hour, which is below 0 for yesterday.
pub spec fn is_in_state(generator: Generator, hour: Int, is_on: Bool) -> Bool {
  if hour < 0 {
    generator.carried.is_on == is_on and -hour <= generator.carried.hours
  } else {
    hour < hours_in_day and generator.is_on[hour] == is_on
  }
}

pub spec fn stays_in_state(generator: Generator, from: Int, to: Int, is_on: Bool) -> Bool {
  every hour in from..to { is_in_state(generator, hour, is_on) }
}

pub spec fn changes_to(generator: Generator, hour: Hour, is_on: Bool) -> Bool {
  before = if hour == 0 { generator.carried.is_on } else { generator.is_on[hour - 1] }
  generator.is_on[hour] == is_on and before != is_on
}

// Whether it has run, or rested, for long enough before any switch at this hour.
pub spec fn keeps_minimums(generator: Generator, hour: Hour) -> Bool {
  has_run = stays_in_state(generator, hour - generator.min_hours_on, hour, true)
  has_rested = stays_in_state(generator, hour - generator.min_hours_off, hour, false)
  (has_run or not changes_to(generator, hour, false))
    and (has_rested or not changes_to(generator, hour, true))
}

pub fn Generator.was_on_before(self, at: Boundary) -> Bool {
  claim if at == 0 { result == @carried.is_on } else { result == @is_on[at - 1] }

  if at == 0 { @carried.is_on } else { @is_on[at - 1] }
}

pub fn Generator.starts_at(self, hour: Hour) -> Bool { @is_on[hour] and not @was_on_before(hour) }

pub fn Generator.stops_at(self, hour: Hour) -> Bool { @was_on_before(hour) and not @is_on[hour] }

pub fn Generator.keeps_running_at(self, hour: Hour) -> Bool {
  @was_on_before(hour) and @is_on[hour]
}

// How long it has been running or resting without a break, counting yesterday's hours.
pub fn Generator.hours_held(self, at: Boundary) -> Int {
  claim result >= 0 and stays_in_state(self, at - result, at, @was_on_before(at))
  claim not is_in_state(self, at - result - 1, @was_on_before(at))

  state = @was_on_before(at)
  for hour in reverse 0..at {
    if @is_on[hour] != state { return at - hour - 1 }
  }

  if @carried.is_on == state { at + @carried.hours } else { at }
}

// How long it has to stay in a state before it may leave it.
pub fn Generator.min_hours(self, is_on: Bool) -> Hours {
  if is_on { @min_hours_on } else { @min_hours_off }
}

// Whether it's started or stopped at this hour before its minimum time is up. A run or a rest that
// reaches midnight is never too short, as it's carried into the next day.
pub fn Generator.switches_too_soon(self, hour: Hour) -> Bool {
  claim if @stops_at(hour) {
    result == not stays_in_state(self, hour - @min_hours_on, hour, true)
  }

  claim if @starts_at(hour) {
    result == not stays_in_state(self, hour - @min_hours_off, hour, false)
  }

  claim if not @starts_at(hour) and not @stops_at(hour) { not result }

  was_on = @was_on_before(hour)
  @is_on[hour] != was_on and @hours_held(hour) < @min_hours(was_on)
}

// Whether a generator is in a state in an hour of a later day. `earlier` has the last hours that
// were planned before that day, `days` earlier, and `hour` is below 0 for all that came before it.
spec fn was_in_state(earlier: Generator, days: Int, hour: Int, is_on: Bool) -> Bool {
  is_in_state(earlier, min(days * hours_in_day + hour, hours_in_day - 1), is_on)
}

// Whether `carried` is the state that `earlier` is left in, and all the hours that it has been in
// it.
pub spec fn is_carried_from(carried: Carried, earlier: Generator, days: Int) -> Bool {
  carried.is_on == earlier.is_on[hours_in_day - 1]
    and every hour in -carried.hours..0 { was_in_state(earlier, days, hour, carried.is_on) }
    and (carried.hours == max_hours
      or not was_in_state(earlier, days, -carried.hours - 1, carried.is_on))
}

// What this day carries into the one that's `days` later. It's taken to have stayed as it was left
// through any days between, since they had no instructions. The count stops at `max_hours`, which
// meets any minimum.
pub fn Generator.carried_forward(self, days: Int = 1) -> Carried {
  require days >= 1
  claim is_carried_from(result, self, days)

  hours = @hours_held(hours_in_day) + (days - 1) * hours_in_day
  Carried { is_on: @was_on_before(hours_in_day), hours: min(hours, max_hours) }
}

// However the later day is then planned, its switches are judged as if the days were one: none is
// let through before its minimum time is really up, and none is refused once it is.
pub proof fn minimums_span_days(earlier: Generator, days: Int, later: Generator, hour: Hour) {
  require days >= 1 and is_carried_from(later.carried, earlier, days)

  spec was_on = later.was_on_before(hour)
  spec needed = if was_on { later.min_hours_on } else { later.min_hours_off }
  claim if later.is_on[hour] != was_on {
    keeps_minimums(later, hour) == every past in hour - needed..hour {
      if past >= 0 {
        later.is_on[past] == was_on
      } else {
        was_in_state(earlier, days, past, was_on)
      }
    }
  }
}
