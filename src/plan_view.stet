// The main screen: the chart, the selected hour's sums, and the day's problems.
import extra/term_ui as ui
import extra/tui { Style }
import ./app { App }
import ./chart { chart_height, draw_chart }
import ./sheet { Fault, HourResult, Problem }
import ./wording { clock, kw }

// The chart gives up generators' rows to keep this many for what's below it.
const rows_below_chart = 7

pub fn show_plan(app: App) {
  ui.with_size((_, rows) => {
    height = chart_height(app, rows - rows_below_chart)
    ui.canvas(height: :fixed(height), (edit frame) => draw_chart(edit frame, app))
    ui.separator()
    hour_sums(app)
    ui.separator()
    problem_list(app)
  })
}

fn hour_sums(app: App) {
  HourResult { balance, cost } = app.draft.sheet.hours[app.hour]
  demand = app.draft.plan.forecast[app.hour].demand_kw
  ui.row(gap: 2, () => {
    ui.label(clock(app.hour), style: Style { bold: true }, width: :fixed(5))
    ui.column(width: :fill, () => {
      supply = "Supply {balance.supply().with_commas()}"
      gaps = "shortfall {balance.shortfall.with_commas()} - surplus {balance.surplus.with_commas()}"
      ui.label("{supply} + {gaps} = demand {kw(demand)}")

      cover = balance.cover
      ui.label(
        "Spare {kw(cover.spare)}, largest source {kw(cover.largest_kw)}, cost {wording.money(cost.total())}"
      )
      style = Style { color: if cover.is_covered() { :green } else { :red } }
      ui.label(wording.worst_loss(app.draft.plan, balance), style: style)
    })
  })
}

// The list begins at the selected hour, and goes round the day from there.
fn problem_list(app: App) {
  plan = app.draft.plan
  sheet = app.draft.sheet
  problems = sheet.problems(plan)
  if problems.is_empty() {
    return ui.label("No problems.", style: Style { color: :green })
  }

  ui.label("Problems: {tally(problems)}", style: Style { bold: true })
  in_turn = problems.sorted_by(problem => problem.hour < app.hour)
  ui.with_size(
    (_, rows) => for problem in in_turn.first_items(rows) {
      style = Style { color: if problem.fault is :surplus { :magenta } else { :red } }
      ui.label("{clock(problem.hour)}  {wording.problem_text(plan, sheet, problem)}", style: style)
    }
  )
}

table tally_unit(fault: Fault) -> Str {
  :too_soon(_) => "too soon"
  :shortfall   => "h short"
  :uncovered   => "h not covered"
  :surplus     => "h in surplus"
}

fn tally(problems: [Problem]) -> Text {
  var counts = Map<Text, Int>()
  for problem in problems { counts.increment(tally_unit(problem.fault)) }
  counts.map((unit, count) => "{count} {unit}").join(", ")
}
