// The screens that set out the day's figures by hour, and by generator.
import extra/term_ui as ui
import extra/tui { Style }
import ./amounts { Hour, hours_in_day }
import ./app { App }
import ./cost { Cost }
import ./draft { Draft }
import ./sheet { HourResult }
import ./shortening { least_name_width, shorten }
import ./wording { clock, money }

table HourColumn | title: Str {
  hour           | "Hour"
  price          | "Price"
  demand         | "Demand"
  generators     | "Generated"
  solar          | "Solar"
  grid           | "Grid"
  shortfall      | "Short"
  surplus        | "Surplus"
  margin         | "Margin"
  cost           | "Cost"
}

pub fn show_hours(edit app: App) {
  columns = HourColumn.all.map(column => number_column(column.title))
  selected = ui.table_list("hours", columns, hours_in_day, app.hour, (hour, position) => {
    column = HourColumn.all[position]
    is_alarming = is_problem(app.draft.sheet.hours[hour], column)
    style = Style { color: if is_alarming { :red } else { :usual } }
    ui.label(hour_cell(app.draft, hour, column), style: style, align: :right)
  })

  app.hour = selected
  ui.separator()
  ui.label("Power is in kW. The margin is what's spare after losing the largest source.")
  cost_line(app.draft.sheet.cost())
}

fn number_column(title: Str) -> ui.TableColumn {
  ui.TableColumn { title, width: :fit, align: :right }
}

fn hour_cell(draft: Draft, hour: Hour, column: HourColumn) -> Text {
  HourResult { balance, cost } = draft.sheet.hours[hour]
  match column {
    :hour => clock(hour)
    :price => "{draft.plan.forecast[hour].price}"
    :demand => draft.plan.forecast[hour].demand_kw.with_commas()
    :generators => balance.generator_kw.sum().with_commas()
    :solar => balance.solar_kw.with_commas()
    :grid => balance.grid_kw.with_commas()
    :shortfall => balance.shortfall.with_commas()
    :surplus => balance.surplus.with_commas()
    :margin => balance.cover.margin().with_commas()
    :cost => money(cost.total())
  }
}

fn is_problem(hour: HourResult, column: HourColumn) -> Bool {
  match column {
    :shortfall => hour.balance.shortfall > 0
    :surplus => hour.balance.surplus > 0
    :margin => not hour.balance.cover.is_covered()
    else => false
  }
}

fn cost_line(cost: Cost) {
  parts = "Running {money(cost.running)} + starts {money(cost.starting)} + grid {money(cost.grid)}"
  ui.text("{parts} = {money(cost.total())}")
}

table GeneratorColumn | title: Str {
  generator           | "Generator"
  range               | "Range, kW"
  running_cost        | "Per kWh"
  start_cost          | "Start"
  min_hours           | "Min on/off"
  carried             | "Carried"
  energy              | "kWh"
  cost                | "Cost"
}

pub fn show_generators(edit app: App) {
  ui.with_size((width, _) => generator_table(edit app, name_column_width(app.draft, width)))
  ui.separator()
  ui.label("Up to {wording.kw(app.draft.plan.grid_limit_kw)} can be imported from the grid.")
  cost_line(app.draft.sheet.cost())
}

const column_gap = 1
const scrollbar_width = 1

// The names get the room that the figures leave, but always enough to show their ends.
fn name_column_width(draft: Draft, table_width: Size) -> Size {
  var room = table_width - scrollbar_width
  for column in GeneratorColumn.all {
    if column is :generator { continue }
    var widest = column.title.size
    for row in 0..draft.plan.generators.size {
      widest = max(widest, generator_cell(draft, row, column).size)
    }

    room -= column_gap + widest
  }

  max(room, least_name_width(draft.plan.generators))
}

fn generator_table(edit app: App, name_width: Size) {
  columns = GeneratorColumn.all.map(column => {
    if column is :generator {
      ui.TableColumn { title: column.title, width: :fixed(name_width) }
    } else {
      number_column(column.title)
    }
  })

  count = app.draft.plan.generators.size
  app.row = ui.table_list("generators", columns, count, app.row, (row, position) => {
    column = GeneratorColumn.all[position]
    cell = generator_cell(app.draft, row, column)
    shown = if column is :generator { shorten(cell, name_width) } else { cell }
    ui.label(shown, align: columns[position].align)
  })
}

fn generator_cell(draft: Draft, row: Size, column: GeneratorColumn) -> Text {
  generator = draft.plan.generators[row]
  match column {
    :generator => generator.name
    :range => "{generator.min_kw.with_commas()}-{generator.max_kw.with_commas()}"
    :running_cost => "{generator.running_cost}"
    :start_cost => money(generator.start_cost)
    :min_hours => "{generator.min_hours_on}/{generator.min_hours_off} h"
    :carried => wording.carried(generator.carried)
    :energy => draft.sheet.hours.sum(hour => hour.balance.generator_kw[row]).with_commas()
    :cost => money(draft.sheet.cost_of(draft.plan, row).total())
  }
}
