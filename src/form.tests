import ./samples { campus, diesel, engine }

const two_units = campus([engine("###"), diesel("")])

// Returns the plan after these fields are typed in.
fn filled(plan: Plan, subject: Subject, typed: [(Field, Str)]) -> Plan {
  var form = Form(subject, plan), changed = copy plan
  for edit entry in form.entries {
    for (field, text) in typed {
      if entry.field == field { entry.typed = text }
    }
  }

  form.apply(edit changed)
  changed
}

test "a new generator has what was typed, and stays as it was at midnight" {
  plan = filled(campus([]), :new_generator, [
    (:generator_name, " CHP "),
    (:min_kw, "400"),
    (:max_kw, "1200"),
    (:running_cost, "0.085"),
    (:start_cost, "150"),
    (:min_hours_on, "6"),
    (:min_hours_off, "4"),
    (:carried_state, "On"),
    (:carried_hours, "2"),
  ])
  expect plan.generators == [
    Generator {
      name: "CHP",
      min_kw: 400,
      max_kw: 1200,
      running_cost: 0.085,
      start_cost: 150,
      min_hours_on: 6,
      min_hours_off: 4,
      carried: Carried { is_on: true, hours: 2 },
      is_on: [true; hours_in_day],
    },
  ]
}

test "a new generator has no value that wasn't typed" {
  expect filled(campus([]), :new_generator, []) fails Refusal { field: :generator_name, .. }
  expect filled(campus([]), :new_generator, [(:generator_name, "CHP")]) fails Refusal {
    field: :min_kw,
    ..,
  }
}

test "a form that's left blank changes nothing" (unit: Generator, forecast: Forecast, limit: Kw) {
  var plan = Plan { ..campus([unit]), grid_limit_kw: limit }
  plan.forecast[5] = forecast
  subjects: List<Subject> = [:generator(0), :forecast(5), :grid]
  for subject in subjects { expect filled(plan, subject, []) == plan }
}

test "only the fields that are typed in change" {
  expect filled(two_units, :generator(0), [(:max_kw, "200")]).generators
    == [Generator { ..engine("###"), max_kw: 200 }, diesel("")]
  expect filled(two_units, :forecast(3), [(:solar_kw, "7"), (:price, "-0.02")]).forecast[3]
    == Forecast { demand_kw: 1000, solar_kw: 7, price: -0.02 }
  expect filled(two_units, :grid, [(:grid_limit_kw, "0")]).grid_limit_kw == 0
}

const bad_values: List<(Subject, Field, Str)> = [
  (:generator(0), :generator_name, "diesel"),
  (:generator(0), :generator_name, "a\x1bb"),
  (:generator(0), :min_kw, "-1"),
  (:generator(0), :min_kw, "1.5"),
  (:generator(0), :max_kw, "199"),
  (:generator(0), :max_kw, "1000000"),
  (:generator(0), :running_cost, "-0.1"),
  (:generator(0), :running_cost, "0,12"),
  (:generator(0), :start_cost, "1.005"),
  (:generator(0), :min_hours_on, "100000"),
  (:generator(0), :min_hours_off, "two"),
  (:generator(0), :carried_state, "yes"),
  (:generator(0), :carried_hours, "-3"),
  (:forecast(0), :demand_kw, "99999999999999999999"),
  (:forecast(0), :price, "0.12345"),
  (:forecast(0), :price, "10000"),
  (:grid, :grid_limit_kw, "1,200"),
]

test "a bad value is refused, and its field is named" {
  (subject, field, text) = bad_values[each(0..bad_values.size)]
  _ = filled(two_units, subject, [(field, text)]) catch Refusal(refusal) {
    expect refusal.field == field
    return
  }

  expect false
}
