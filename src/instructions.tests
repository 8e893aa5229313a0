import ./generator { Carried }
import ./plan { Forecast }
import ./samples { campus, diesel, engine }
import ./switching { TooSoon }

fn page_for(plan: Plan) -> Text { write_instructions(plan, Sheet(plan)) }

// No demand is no risk, so only the hours that a test fills in can have warnings.
fn idle_campus(generators: [Generator]) -> Plan {
  Plan { ..campus(generators), forecast: [Forecast {}; hours_in_day] }
}

test "the page has each start and stop, and what's running at each end of the day" {
  late = ".".repeat(23) + "#"
  var plan = idle_campus([engine("#", Carried { is_on: true, hours: 2 }), diesel(late)])
  plan.forecast[0].demand_kw = 200
  plan.forecast[23] = Forecast { demand_kw: 450, price: 0.5 }
  expect page_for(plan) == """
    Start and stop instructions for Fri 2027-01-08

    Running as the day begins: Engine

    01:00  STOP   Engine
    23:00  START  Diesel  load to 450 kW

    Running as it ends: Diesel

    """
}

test "a risky plan is written with its warnings" {
  var plan = idle_campus([])
  plan.forecast[9].demand_kw = 1250
  plan.forecast[12].solar_kw = 30
  expect page_for(plan) == """
    Start and stop instructions for Fri 2027-01-08

    Running as the day begins: none

    No starts or stops.

    Running as it ends: none

    Warnings
    09:00  Supply is 250 kW short of demand.
    09:00  Losing the grid would leave 1,250 kW unmet.
    12:00  Supply is 30 kW over demand.

    """
}

test "a plan that breaks a minimum time has no page" {
  expect page_for(campus([engine("##")])) fails TooSoon { hour: 2, generator: 0 }
}
