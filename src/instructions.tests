import ./amounts { Kw }
import ./generator { Carried }
import ./plan { Forecast }
import ./reading { hours_in }
import ./samples { campus, diesel, engine }
import ./switching { TooSoon }

fn page_for(plan: Plan) -> Text { write_instructions(plan, Sheet(plan), checks: []) }

// No demand is no risk, so only the hours that a test fills in can have warnings.
fn idle_campus(generators: [Generator]) -> Plan {
  Plan { ..campus(generators), forecast: [Forecast {}; hours_in_day] }
}

test "the page has each start and stop, and what's running at each end of the day" {
  late = ".".repeat(23) + "#"
  var plan = idle_campus([engine("#", Carried { is_on: true, hours: 2 }), diesel(late)])
  plan.forecast[0].demand_kw = 200
  plan.forecast[23] = Forecast { demand_kw: 450, price: 0.5 }
  expect page_for(plan) == """
    Start and stop instructions for Fri 2027-01-08

    Running as the day begins: Engine

    00:00  set    Engine  load to 200 kW
    01:00  STOP   Engine
    23:00  START  Diesel  load to 450 kW

    Running as it ends: Diesel

    """
}

test "a risky plan is written with its warnings" {
  var plan = idle_campus([])
  plan.forecast[9].demand_kw = 1250
  plan.forecast[12].solar_kw = 30
  expect page_for(plan) == """
    Start and stop instructions for Fri 2027-01-08

    Running as the day begins: none

    No starts or stops.

    Running as it ends: none

    Warnings
    09:00  Supply is 250 kW short of demand.
    09:00  Losing the grid would leave 1,250 kW unmet.
    12:00  Supply is 30 kW over demand.

    """
}

test "each stretch out of service has a line above the table, by generator and then by time" {
  plan = idle_campus([engine("...XX.X{".".repeat(15)}XX"), diesel("XXRX")])
  expect page_for(plan).lines()[2..13].join("\n") == """
    Running as the day begins: none

    Out of service: Engine 03:00-05:00
    Out of service: Engine 06:00-07:00
    Out of service: Engine 22:00-24:00
    Out of service: Diesel 00:00-02:00
    Out of service: Diesel 03:00-04:00

    02:00  START  Diesel  load to 100 kW
    03:00  STOP   Diesel

    """
}

test "a plan that breaks a minimum time has no page" {
  expect page_for(campus([engine("##")])) fails TooSoon { hour: 2, generator: 0 }
}

type Short = Int where 0 <= it <= 4

// Puts off each switch until its minimum time is up, so that the plan has a page. An hour that's
// changed loses its mark.
fn made_lawful(drawn: Generator, name: Str, min_hours: (Short, Short)) -> Generator {
  var unit = Generator { ..drawn, name, min_hours_on: min_hours.0, min_hours_off: min_hours.1 }
  for hour in 0..hours_in_day {
    if unit.switches_too_soon(hour) {
      unit.marks[hour] = :unmarked
      unit.is_on[hour] = not unit.is_on[hour]
    }
  }

  unit
}

test "an operator who has only the page runs the plan, and is warned of each bad hour" (
  drawn: [(Generator, (Short, Short)); 3],
  forecast: [Forecast; hours_in_day],
  grid_limit_kw: Kw,
) {
  names = ["A", "B", "C"]
  units = List.filled_by(3, i => made_lawful(drawn[i].0, names[i], drawn[i].1))
  plan = Plan { ..campus(units), forecast, grid_limit_kw }
  sheet = Sheet(plan)
  page = page_for(plan)
  (orders, warnings) = page.cut_text("\nWarnings\n")
  var is_on = names.map(name => listed(orders, "Running as the day begins: ").has(name))
  expect is_on == units.map(unit => unit.carried.is_on)
  expect orders.contains("No starts or stops.")
    == units.all(unit => unit.is_on.all(each => each == unit.carried.is_on))

  for unit in units {
    outages = orders.lines().filter_map(line => line.strip_prefix("Out of service: {unit.name} "))
    expect hours_in(outages) == List
      .filled_by(hours_in_day, hour => hour)
      .filter(hour => unit.marks[hour] is :out_of_service)
  }

  // Nobody knows the load of one that was left running, until the page gives it.
  var loads: List<Int?> = is_on.map(is_running => if is_running { none } else { some(0) })
  var to_do = orders.lines().filter(line => line.contains(":00  ")).reversed()
  for hour in 0..hours_in_day {
    var done = List<(Int, Int)>()
    while to_do.last() is some(line) and line.starts_with(clock(hour)) {
      words = line.words().list()
      i = names.find(words[2]) else panic("it's one of the three")
      expect not done.any(row => row.1 == i)
      done.push((["START", "set", "STOP"].find(words[1]) else panic("it's a known word"), i))

      expect (words[1] == "START") == not is_on[i]
      is_on[i] = words[1] != "STOP"
      load: Int? = if is_on[i] { words[5].replace(",", "").to_int() } else { 0 }
      if is_on[i] {
        expect load is some(kw) and units[i].min_kw <= kw <= units[i].max_kw
      }

      if words[1] == "set" { expect load != loads[i] }
      loads[i] = load
      _ = to_do.pop()
    }

    expect done.is_sorted()
    expect is_on == units.map(unit => unit.is_on[hour])
    for i, costed in sheet.hours[hour].balance.generator_kw { expect loads[i] == costed }

    Forecast { demand_kw, solar_kw, .. } = forecast[hour]
    running = units.filter(unit => unit.is_on[hour])
    highs = running.map(unit => Int(unit.max_kw)) + [solar_kw, grid_limit_kw]
    short = demand_kw - highs.sum()
    unmet = short + (highs.max() else panic("there's the grid"))
    over = running.sum(unit => Int(unit.min_kw)) + solar_kw - demand_kw
    said = (warnings else "").lines().filter(line => line.starts_with(clock(hour)))
    expect said.size == [short, unmet, over].count(amount => amount > 0)
    for (amount, ending) in [(short, "short of demand."), (over, "over demand.")] {
      if amount > 0 {
        expect said.any(line => line.ends_with(" {amount.with_commas()} kW {ending}"))
      }
    }

    if unmet > 0 and highs.sum() > 0 {
      expect said.any(line => line.ends_with(" {unmet.with_commas()} kW unmet."))
    }
  }

  expect to_do.is_empty()
  expect is_on == names.map(name => listed(orders, "Running as it ends: ").has(name))
}

fn listed(page: Str, heading: Str) -> List<Text> {
  line = page.lines().first_where(each => each.starts_with(heading)) else panic("it has that line")
  line.trim_prefix(heading).split_text(", ").map(name => Text(name))
}
