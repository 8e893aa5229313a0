// Draws the day as a grid, with a column for each hour and a row for each source.
import extra/tui { Color, Frame, Style }
import ./amounts { Hour, hours_in_day }
import ./app { App }
import ./balance { Balance }
import ./generator { Carried, Generator, Mark }
import ./shortening { least_name_width, shorten }
import ./wording { kw }

const bars = ["▁", "▂", "▃", "▄", "▅", "▆", "▇"]

// The rows that aren't generators'.
const fixed_rows = 8

const min_label_width = 21
const max_label_width = 36
const carried_width = 8
const value_width = 11

const muted = Style { dim: true }
const alarm = Style { color: :red, bold: true }
const cursor = Style { reverse: true, bold: true }

data Cell { text: Text, style: Style }

// Draws a row at a time, from the top. Each row ends with its value at the selected `hour`.
type Pen { label_width: Size, cell_width: Size, hour: Hour, row: Int = 0 }

// As much of `room` as the chart can use, but always enough to show one generator.
pub fn chart_height(app: App, room: Int) -> Size {
  fixed_rows + max(min(app.draft.plan.generators.size, room - fixed_rows), 1)
}

pub fn draw_chart(edit frame: Frame, app: App) {
  plan = app.draft.plan
  needed = max(least_name_width(plan.generators), 1) + 1 + carried_width
  room_for_hours = frame.columns - max(min_label_width, needed) - value_width
  cell_width = (room_for_hours / hours_in_day).clamp(1, 5)
  room = frame.columns - cell_width * hours_in_day - value_width
  var pen = Pen { label_width: max(min(room, max_label_width), needed), cell_width, hour: app.hour }

  balances = app.draft.sheet.hours.map(each => each.balance)
  pen.draw_hours(edit frame)
  pen.draw_power(edit frame, "Demand", plan.forecast.map(each => Int(each.demand_kw)), :usual)
  pen.draw_prices(edit frame, app)
  pen.draw_generators(edit frame, app)
  pen.draw_power(edit frame, "Solar", balances.map(each => each.solar_kw), :yellow)
  pen.draw_power(
    edit frame,
    "Grid",
    balances.map(each => each.grid_kw),
    :cyan,
    full_kw: plan.grid_limit_kw,
  )
  pen.draw_power(edit frame, "Shortfall", balances.map(each => each.shortfall), :red)
  pen.draw_power(edit frame, "Surplus", balances.map(each => each.surplus), :magenta)
  pen.draw_cover(edit frame, balances)
}

fn Pen.column_of(self, hour: Int) -> Int { @label_width + hour * @cell_width }

fn Pen.draw_row(edit self, edit frame: Frame, label: Str, value: Str, cell: fn(Hour) -> Cell) {
  frame.put(0, @row, label, Style {})
  for hour in 0..hours_in_day {
    drawn = cell(hour)
    frame.put(@column_of(hour), @row, drawn.text, drawn.style)
  }

  frame.put(@column_of(hours_in_day), @row, value.pad_start(value_width), Style {})
  @row += 1
}

// Labels as many hours as there's room for, and always the selected one.
fn Pen.draw_hours(edit self, edit frame: Frame) {
  for hour in 0..hours_in_day by 3.ceil_div(@cell_width) {
    is_clear = (hour - @hour).abs() * @cell_width > 2
    if is_clear { frame.put(@column_of(hour), @row, hour.zero_pad(2), muted) }
  }

  frame.put(@column_of(@hour), @row, @hour.zero_pad(2), cursor)
  heading = "at {wording.clock(@hour)}".pad_start(value_width - 1)
  frame.put(@column_of(hours_in_day) + 1, @row, heading, Style { bold: true })
  @row += 1
}

fn bar(amount: Int, most: Int, width: Size, color: Color) -> Cell {
  level = if amount == 0 { 0 } else { (amount * bars.size).ceil_div(most) - 1 }
  Cell { text: bars[level].repeat(width), style: Style { color } }
}

const nothing = Cell { text: "·", style: muted }

// A full bar is `full_kw`, or without that, the day's peak.
fn Pen.draw_power(
  edit self,
  edit frame: Frame,
  label: Str,
  amounts: [Int],
  color: Color,
  full_kw: Int? = none,
) {
  peak = full_kw else amounts.max() else panic("a day has hours")
  width = @cell_width
  @draw_row(edit frame, label, kw(amounts[@hour]), hour => {
    if amounts[hour] == 0 { nothing } else { bar(amounts[hour], peak, width, color) }
  })
}

// The bars start at zero, or at the lowest price if that's below zero.
fn Pen.draw_prices(edit self, edit frame: Frame, app: App) {
  forecast = app.draft.plan.forecast
  prices = forecast.map(each => each.price.units)
  floor = min(prices.min() else panic("a day has hours"), 0)
  peak = prices.max() else panic("a day has hours")
  width = @cell_width
  @draw_row(edit frame, "Grid price per kWh", "{forecast[@hour].price}", hour => {
    bar(prices[hour] - floor, peak - floor, width, :blue)
  })
}

// Draws as many as fit, around the selected one.
fn Pen.draw_generators(edit self, edit frame: Frame, app: App) {
  count = app.draft.plan.generators.size
  if count == 0 {
    frame.put(0, @row, "There are no generators yet. Press a to add one.", muted)
    @row += 1
    return
  }

  shown = (frame.rows - fixed_rows).clamp(1, count)
  first = (app.row - shown / 2).clamp(0, count - shown)
  if shown < count {
    frame.put(0, 0, "{first + 1}-{first + shown} of {count}", muted)
  }

  for i in first..first + shown { @draw_generator(edit frame, app, i) }
}

fn Pen.draw_generator(edit self, edit frame: Frame, app: App, i: Size) {
  generator = app.draft.plan.generators[i]
  is_selected = i == app.row
  name = shorten(generator.name, @label_width - carried_width - 1)
  frame.put(0, @row, name, Style { bold: is_selected, underline: is_selected })
  frame.put(@label_width - carried_width, @row, carried_label(generator.carried), muted)

  loads = app.draft.sheet.hours.map(each => each.balance.generator_kw[i])
  value = if generator.is_on[@hour] { kw(loads[@hour]) } else { "off" }
  width = @cell_width
  @draw_row(edit frame, "", value, hour => {
    look = look_of(generator, hour, loads[hour], has_cursor: is_selected and hour == app.hour)
    letter = mark_letter(generator.marks[hour]) else return look.cell(width)
    look.marked_cell(letter, width)
  })
}

fn carried_label(carried: Carried) -> Text {
  hours = if carried.hours > 99 { "99+" } else { "{carried.hours}h" }
  "{if carried.is_on { "on " } else { "off" }} {hours.pad_start(3)}"
}

// What a generator's cell shows, apart from any mark. The first that applies hides the rest.
type Look =
  | under_cursor(is_on: Bool, is_too_soon: Bool)
  | too_soon(is_on: Bool)
  | running(load_kw: Int, max_kw: Int)
  | resting

fn look_of(generator: Generator, hour: Hour, load_kw: Int, has_cursor: Bool) -> Look {
  (is_on, is_too_soon) = (generator.is_on[hour], generator.switches_too_soon(hour))
  if has_cursor { return :under_cursor(is_on, is_too_soon) }
  if is_too_soon { return :too_soon(is_on) }
  if is_on { :running(load_kw, generator.max_kw) } else { :resting }
}

fn Look.cell(self, width: Size) -> Cell {
  match self {
    :under_cursor(is_on, is_too_soon) => Cell {
      text: state_label(is_on, width),
      style: Style { ..cursor, color: if is_too_soon { :red } else { :usual } },
    }
    :too_soon(is_on) => Cell {
      text: "!" + (if is_on { "▇" } else { " " }).repeat(width - 1),
      style: alarm,
    }
    :running(load_kw, max_kw) => bar(load_kw, max_kw, width, :green)
    :resting => nothing
  }
}

fn state_label(is_on: Bool, width: Size) -> Text {
  match width {
    1 => if is_on { "#" } else { "-" }
    2 => if is_on { "ON" } else { "--" }
    else => (if is_on { "ON" } else { "OFF" }).pad_end(width)
  }
}

table mark_letter(mark: Mark) -> Str? {
  :unmarked       => none
  :out_of_service => "X"
  :must_run       => "R"
}

// A mark's letter fills the cell, except that a "!" or a load's bar stays if there's room for both.
// The "!" can be spared, since the problems are listed.
fn Look.marked_cell(self, letter: Str, width: Size) -> Cell {
  match self {
    :under_cursor(_, _) => Cell { ..@cell(width), text: letter.repeat(width) }
    :too_soon(_) if width == 1 => Cell { text: letter, style: alarm }
    :too_soon(_) => Cell { text: "!" + letter.repeat(width - 1), style: alarm }
    :running(_, _) => {
      rest = @cell(width - 1)
      Cell { text: letter + rest.text, style: rest.style }
    }
    :resting => Cell { text: letter.repeat(width), style: Style { color: :yellow } }
  }
}

fn Pen.draw_cover(edit self, edit frame: Frame, balances: [Balance]) {
  @draw_row(edit frame, "Covers any one loss", kw(balances[@hour].cover.margin()), hour => {
    if balances[hour].cover.is_covered() {
      Cell { text: "✓", style: Style { color: :green } }
    } else {
      Cell { text: "✗", style: alarm }
    }
  })
}
