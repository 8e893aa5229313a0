// These tests save two days that may not fit together, and read what people are then told.
import system { FakeDisk }
import extra/term_ui as ui
import ./amounts { hours_in_day, max_hours }
import ./folder { save_plan }
import ./generator { Carried, Generator, no_marks }
import ./samples { campus, friday }
import ./view

with Fs, Disk, FileInfo, FileControl = FakeDisk.new()

const names = ["A", "B", "C"]

type Days = Int where 1 <= it <= 3

// What the later plan has in place of one of Friday's generators.
type Change = kept | other_state | other_hours(Carried) | removed | renamed

type Unit { on_friday: Generator, change: Change }

// Follows Friday's plan an hour at a time, and switches nothing after it.
fn left_after(generator: Generator, days: Days) -> Carried {
  var is_on = generator.carried.is_on, hours: Int = generator.carried.hours
  for hour in 0..days * hours_in_day {
    planned = generator.is_on.get(hour) else is_on
    hours = if planned == is_on { hours + 1 } else { 1 }
    is_on = planned
  }

  Carried { is_on, hours: min(hours, max_hours) }
}

fn Unit.carried(self, days: Days) -> Carried {
  left = left_after(@on_friday, days)
  match @change {
    :kept | :removed | :renamed => left
    :other_state => Carried { ..left, is_on: not left.is_on }
    :other_hours(typed) => typed
  }
}

// Only a generator that's off, and free to start, can be forgotten.
fn Unit.fits(self, days: Days) -> Bool {
  left = left_after(@on_friday, days)
  if @change is :removed | :renamed {
    not left.is_on and left.hours >= @on_friday.min_hours_off
  } else {
    @carried(days) == left
  }
}

// Returns the later date. That day has no switches, so it always has a page.
fn save_both(units: [Unit; 3], days: Days) -> time.Date {
  save_plan(".", campus(List.filled_by(3, i => Generator { ..units[i].on_friday, name: names[i] })))
  var later = Plan(time.Date { ..friday, day: friday.day + days })
  for i, unit in reverse units {
    if unit.change is :removed { continue }
    name: Text = if unit.change is :renamed { "New {i}" } else { names[i] }
    carried = unit.carried(days)
    is_on = [carried.is_on; hours_in_day]
    later.generators.push(Generator { ..unit.on_friday, name, carried, is_on, marks: no_marks })
  }

  save_plan(".", later)
  later.date
}

test "the page names just the generators that it doesn't take as they were left" (
  units: [Unit; 3],
  days: Days,
) {
  run_as_written()
  page = open_day(".", save_both(units, days)).instructions()
  for i, unit in units {
    left = wording.carried(left_after(unit.on_friday, days))
    expect page.contains("leaves {names[i]} {left},") == not unit.fits(days)
  }

  expect page.contains("earlier plan") == units.any(unit => not unit.fits(days))
}

fn screen(take app: App) -> Text {
  var shown = app, session = ui.Session.new((80, 24))
  session
    .render((edit provider) => with ui.View = edit provider { _ = view.show(edit shown) })
    .text()
}

test "every screen names them too" (units: [Unit; 3], days: Days, tab: app.Tab) {
  run_as_written()
  shown = screen(App { ..open_day(".", save_both(units, days)), tab })
  for i, unit in units {
    left = wording.carried(left_after(unit.on_friday, days))
    expect shown.contains("leaves {names[i]} {left}") == not unit.fits(days)
  }
}

test "the earlier day says so too, exactly when the two don't fit" (units: [Unit; 3], days: Days) {
  run_as_written()
  later = save_both(units, days)
  save_plan(".", Plan(time.Date { ..later, month: 2 }))  // It's only the next plan that counts.
  expect screen(open_day(".", friday)).contains("The plan for {wording.day(later)} doesn't begin")
    == units.any(unit => not unit.fits(days))
}
