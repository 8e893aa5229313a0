// The page of starts, loads and stops that's handed to the operators.
import unicode
import ./amounts { hours_in_day }
import ./balance { balance_hour }
import ./generator { Generator }
import ./plan { Plan }
import ./sheet { Sheet }
import ./switching { Order, is_planned, keeps_all_minimums, orders }
import ./wording { clock }

// Fails if the plan breaks a minimum time.
pub fn write_instructions(plan: Plan, sheet: Sheet, checks: [Text]) -> Text {
  proved require sheet.is_for(plan)
  claim succeeds == keeps_all_minimums(plan)

  rows = order_rows(plan, sheet)
  var page = "Start and stop instructions for {wording.day(plan.date)}\n\n"

  // These come first, since any order below them may be too soon.
  if not checks.is_empty() {
    page.add("Check before switching anything\n{checks.join("\n")}\n\n")
  }

  page.add("Running as the day begins: {names_where(plan, each => each.carried.is_on)}\n\n")
  outages = plan.generators.flat_map(outage_lines)
  if not outages.is_empty() { page.add("{outages.join("\n")}\n\n") }
  if not plan.generators.any(is_ever_switched) { page.add("No starts or stops.\n") }
  page.add(unicode.format_table(rows, []))
  page.add("\nRunning as it ends: {names_where(plan, each => each.is_on[hours_in_day - 1])}\n")

  problems = sheet.problems(plan)
  if not problems.is_empty() { page.add("\nWarnings\n") }
  for problem in problems {
    page.add("{clock(problem.hour)}  {wording.problem_text(plan, sheet, problem)}\n")
  }

  page
}

// Whether a row of the page gives the operators this order. Its load is the one that the hour was
// balanced and costed with, and the generator can give it.
spec fn tells(row: [Text], plan: Plan, order: Order) -> Bool {
  if order.generator >= plan.generators.size { return false }
  generator = plan.generators[order.generator]
  load = balance_hour(plan, order.hour).generator_kw[order.generator]
  has_load =
    row.size == 4 and row[3] == load_text(load) and generator.min_kw <= load <= generator.max_kw
  has_action = match order.action {
    :start => has_load and row[1] == "START"
    :set => has_load and row[1] == "set"
    :stop => row.size == 3 and row[1] == "STOP"
  }

  has_action and row[0] == clock(order.hour) and row[2] == generator.name
}

fn order_rows(plan: Plan, sheet: Sheet) -> List<List<Text>> {
  proved require sheet.is_for(plan)
  claim if succeeds {
    result.size == orders(plan, sheet).size
      and every i, order in orders(plan, sheet) { tells(result[i], plan, order) }
  }

  orders(plan, sheet).map(order => order_row(plan, sheet, order))
}

fn order_row(plan: Plan, sheet: Sheet, order: Order) -> List<Text> {
  proved require sheet.is_for(plan) and is_planned(plan, sheet, order)
  claim tells(result, plan, order)

  Order { hour, generator, action } = order
  name = plan.generators[generator].name
  match action {
    :start => [clock(hour), "START", name, load_text(sheet.load(generator, hour))]
    :set => [clock(hour), "set", name, load_text(sheet.load(generator, hour))]
    :stop => [clock(hour), "STOP", name]
  }
}

fn load_text(load: Int) -> Text { "load to {wording.kw(load)}" }

fn outage_lines(generator: Generator) -> List<Text> {
  outages = generator.stretches_marked(:out_of_service)
  outages.map(outage => "Out of service: {generator.name} {wording.times(outage)}")
}

fn is_ever_switched(generator: Generator) -> Bool {
  generator.is_on.has(not generator.carried.is_on)
}

fn names_where(plan: Plan, is_wanted: fn(Generator) -> Bool) -> Text {
  names = plan.generators.filter(is_wanted).map(each => each.name)
  if names.is_empty() { "none" } else { names.join(", ") }
}
