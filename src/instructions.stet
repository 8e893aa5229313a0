// The page of start and stop instructions that's handed to the operators.
import unicode
import ./amounts { hours_in_day }
import ./balance { balance_hour }
import ./generator { Generator }
import ./handover { Doubt }
import ./plan { Plan }
import ./sheet { Sheet }
import ./switching { Switch, is_planned, keeps_all_minimums, switches }
import ./wording { clock }

// Fails if the plan breaks a minimum time.
pub fn write_instructions(plan: Plan, sheet: Sheet, doubts: [Doubt]) -> Text {
  proved require sheet.is_for(plan)
  claim succeeds == keeps_all_minimums(plan)

  rows = switch_rows(plan, sheet)
  var page = "Start and stop instructions for {wording.day(plan.date)}\n\n"

  // These come first, since any order below them may be too soon.
  if not doubts.is_empty() {
    lines = doubts.map(doubt => doubt_text(plan, doubt))
    page.add("Check before switching anything\n{lines.join("\n")}\n\n")
  }

  page.add("Running as the day begins: {names_where(plan, each => each.carried.is_on)}\n\n")
  page.add(if rows.is_empty() { "No starts or stops.\n" } else { unicode.format_table(rows, []) })
  page.add("\nRunning as it ends: {names_where(plan, each => each.is_on[hours_in_day - 1])}\n")

  problems = sheet.problems(plan)
  if not problems.is_empty() { page.add("\nWarnings\n") }
  for problem in problems {
    page.add("{clock(problem.hour)}  {wording.problem_text(plan, sheet, problem)}\n")
  }

  page
}

fn doubt_text(plan: Plan, doubt: Doubt) -> Text {
  match doubt {
    :unchecked(_) => "The hours carried over weren't checked, as the earlier plan couldn't be read."
    :differs(row, left) => {
      Generator { name, carried, .. } = plan.generators[row]
      "{wording.left_as(name, left)}, but this page takes it as {wording.carried(carried)}."
    }
    :missing(name, left) => wording.missing(name, left)
  }
}

// Whether a row of the page tells the operators to make this switch. A start's load is the one that
// the hour was balanced and costed with, and the generator can give it.
spec fn tells(row: [Text], plan: Plan, switch: Switch) -> Bool {
  if switch.generator >= plan.generators.size { return false }
  generator = plan.generators[switch.generator]
  load = balance_hour(plan, switch.hour).generator_kw[switch.generator]
  row.size == (if switch.is_start { 4 } else { 3 })
    and row[0] == clock(switch.hour)
    and row[2] == generator.name
    and if switch.is_start {
      row[1] == "START"
        and row[3] == load_text(load)
        and generator.min_kw <= load <= generator.max_kw
    } else {
      row[1] == "STOP"
    }
}

fn switch_rows(plan: Plan, sheet: Sheet) -> List<List<Text>> {
  proved require sheet.is_for(plan)
  claim if succeeds {
    result.size == switches(plan).size
      and every i, switch in switches(plan) { tells(result[i], plan, switch) }
  }

  switches(plan).map(switch => switch_row(plan, sheet, switch))
}

fn switch_row(plan: Plan, sheet: Sheet, switch: Switch) -> List<Text> {
  proved require sheet.is_for(plan) and is_planned(plan, switch)
  claim tells(result, plan, switch)

  name = plan.generators[switch.generator].name
  if not switch.is_start { return [clock(switch.hour), "STOP", name] }
  load = sheet.hours[switch.hour].balance.generator_kw[switch.generator]
  [clock(switch.hour), "START", name, load_text(load)]
}

fn load_text(load: Int) -> Text { "load to {wording.kw(load)}" }

fn names_where(plan: Plan, is_wanted: fn(Generator) -> Bool) -> Text {
  names = plan.generators.filter(is_wanted).map(each => each.name)
  if names.is_empty() { "none" } else { names.join(", ") }
}
