// The page of start and stop instructions that's handed to the operators.
import unicode
import ./amounts { hours_in_day }
import ./generator { Generator }
import ./plan { Plan }
import ./sheet { Sheet }
import ./switching { Switch, switches }
import ./wording { clock }

// Fails if the plan breaks a minimum time.
pub fn write_instructions(plan: Plan, sheet: Sheet) -> Text {
  proved require sheet.is_for(plan)

  rows = switches(plan).map(switch => switch_row(plan, sheet, switch))
  var page = "Start and stop instructions for {wording.day(plan.date)}\n\n"
  page.add("Running as the day begins: {names_where(plan, each => each.carried.is_on)}\n\n")
  page.add(if rows.is_empty() { "No starts or stops.\n" } else { unicode.format_table(rows, []) })
  page.add("\nRunning as it ends: {names_where(plan, each => each.is_on[hours_in_day - 1])}\n")

  problems = sheet.problems(plan)
  if not problems.is_empty() { page.add("\nWarnings\n") }
  for problem in problems {
    page.add("{clock(problem.hour)}  {wording.problem_text(plan, sheet, problem)}\n")
  }

  page
}

fn switch_row(plan: Plan, sheet: Sheet, switch: Switch) -> List<Text> {
  name = plan.generators[switch.generator].name
  if not switch.is_start { return [clock(switch.hour), "STOP", name] }
  load = sheet.hours[switch.hour].balance.generator_kw[switch.generator]
  [clock(switch.hour), "START", name, "load to {wording.kw(load)}"]
}

fn names_where(plan: Plan, is_wanted: fn(Generator) -> Bool) -> Text {
  names = plan.generators.filter(is_wanted).map(each => each.name)
  if names.is_empty() { "none" } else { names.join(", ") }
}
