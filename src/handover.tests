// These tests save two days that may not fit together, and read what people are then told.
import system { FakeDisk }
import ./amounts { Hour, max_hours }
import ./app { App, Tab }
import ./desk { screen_of }
import ./exporting { current_page }
import ./folder { save_plan }
import ./generator { Mark, no_marks }
import ./opening { open_day }
import ./samples { campus, friday }
import ./versions { OwnVersions, Versions }
import ./warnings { checks_for_page }
import ./wording

with Fs, Disk, FileInfo, FileControl = FakeDisk.new(), OwnVersions = Versions {}

const names = ["A", "B", "C"]

type Days = Int where 1 <= it <= 3

// What the later plan has in place of one of Friday's generators. Friday lacks one that's added.
type Change = kept | other_state | other_hours(Carried) | removed | renamed | added

table Cell | mark: Mark      | is_on: Bool {
  off      | :unmarked       | false
  on       | :unmarked       | true
  out      | :out_of_service | false
  must_run | :must_run       | true
}

// The later day keeps the state that's carried over, apart from the hours that are given here.
type Unit {
  drawn: Generator,
  last_hour: Cell,
  change: Change,
  first_hour: Cell?,
  other_hours: [(Hour, Cell)?; 2],
}

fn Unit.on_friday(self) -> Generator {
  var generator = @drawn
  generator.set_hour(hours_in_day - 1, @last_hour.mark, @last_hour.is_on)
  generator
}

// Follows Friday's plan an hour at a time, and switches nothing after it.
fn left_after(generator: Generator, days: Days) -> Carried {
  var is_on = generator.carried.is_on, hours: Int = generator.carried.hours
  for hour in 0..days * hours_in_day {
    planned = generator.is_on.get(hour) else is_on
    hours = if planned == is_on { hours + 1 } else { 1 }
    is_on = planned
  }

  Carried { is_on, hours: min(hours, max_hours) }
}

fn Unit.carried(self, days: Days) -> Carried {
  left = left_after(@on_friday(), days)
  match @change {
    :kept | :removed | :renamed | :added => left
    :other_state => Carried { ..left, is_on: not left.is_on }
    :other_hours(typed) => typed
  }
}

// It has no minimum times, so that day always has a page.
fn Unit.on_later_day(self, name: Str, days: Days) -> Generator {
  carried = @carried(days)
  var later = Generator {
    ..@drawn,
    name,
    min_hours_on: 0,
    min_hours_off: 0,
    carried,
    is_on: [carried.is_on; hours_in_day],
    marks: no_marks,
  }

  if @first_hour is some(cell) { later.set_hour(0, cell.mark, cell.is_on) }
  for given in @other_hours {
    if given is some((hour, cell)) { later.set_hour(hour, cell.mark, cell.is_on) }
  }

  later
}

// Only a mark at 00:00 shows that the later day knows of Friday's outage.
fn Unit.ignores_outage(self, days: Days) -> Bool {
  if @last_hour is not :out or @change is :removed | :renamed | :added { return false }
  later = @on_later_day("Any", days)
  later.marks[0] is not :out_of_service and later.is_on.count(is_on => is_on) > 0
}

// Only a generator that's off, and free to start, can be forgotten.
fn Unit.keeps_hours(self, days: Days) -> Bool {
  left = left_after(@on_friday(), days)
  if @change is :removed | :renamed {
    not left.is_on and left.hours >= @on_friday().min_hours_off
  } else {
    @carried(days) == left
  }
}

fn Unit.is_never_started(self, days: Days) -> Bool {
  @change is :renamed | :added and @carried(days).is_on
}

fn Unit.later_name(self, i: Size) -> Text {
  if @change is :renamed { "New {i}" } else { names[i] }
}

fn Unit.count_mismatches(self, days: Days) -> Int {
  [not @keeps_hours(days), @ignores_outage(days), @is_never_started(days)].count(is_due => is_due)
}

// Returns the later date.
fn save_both(units: [Unit], days: Days) -> time.Date {
  var earlier = campus([])
  for i, unit in units {
    if unit.change is not :added {
      earlier.generators.push(Generator { ..unit.on_friday(), name: names[i] })
    }
  }

  save_plan(".", earlier)
  var later = Plan(time.Date { ..friday, day: friday.day + days })
  for i, unit in reverse units {
    if unit.change is :removed { continue }
    later.generators.push(unit.on_later_day(unit.later_name(i), days))
  }

  save_plan(".", later)
  later.date
}

test "the page names just the generators that it doesn't take as they were left" (
  units: [Unit; 3],
  days: Days,
) {
  run_as_written()
  page = current_page(open_day(".", save_both(units, days)))
  for i, unit in units {
    left = wording.carried(left_after(unit.on_friday(), days))
    expect page.contains("leaves {names[i]} {left},") == not unit.keeps_hours(days)
    expect page.contains("leaves {names[i]} out of service") == unit.ignores_outage(days)
    expect page.contains("takes {unit.later_name(i)} as running") == unit.is_never_started(days)
  }

  expect page.contains("earlier plan") == units.any(unit => unit.count_mismatches(days) > 0)
}

test "every screen names or counts the generators that aren't taken as they were left" (
  units: [Unit; 3],
  days: Days,
  tab: Tab,
) {
  run_as_written()
  shown = screen_of(App { ..open_day(".", save_both(units, days)), tab })
  unlisted = units.sum(unit => unit.count_mismatches(days)) - 3
  for i, unit in units {
    left = wording.carried(left_after(unit.on_friday(), days))
    expect shown.contains("leaves {names[i]} {left}") == not unit.keeps_hours(days)
    for (words, is_due) in [
      ("leaves {names[i]} out of service", unit.ignores_outage(days)),
      ("takes {unit.later_name(i)} as running", unit.is_never_started(days)),
    ] {
      expect if shown.contains(words) { is_due } else { not is_due or unlisted > 0 }
    }
  }

  expect shown.contains("list {unlisted} more to check") == (unlisted > 0)
}

test "the earlier day points to the later one exactly when the two don't fit" (
  drawn: [Unit; 3],
  days: Days,
) {
  run_as_written()

  // Each is tried alone too, since one that doesn't fit would hide the others.
  for (from, to) in [(0, 3), (0, 1), (1, 2), (2, 3)] {
    units = drawn[from..to]
    later = save_both(units, days)
    save_plan(".", Plan(time.Date { ..later, month: 2 }))  // It's only the next plan that counts.
    expect screen_of(open_day(".", friday))
        .contains("The plan for {wording.day(later)} doesn't begin")
      == units.any(unit => unit.count_mismatches(days) > 0)
  }
}

test "with no earlier plan, nothing that's carried over has to be checked" (drawn: Generator) {
  run_as_written()
  save_plan(".", campus([drawn]))
  expect checks_for_page(open_day(".", friday)).is_empty()
}
