// The forms in which generators, forecasts and the grid's limit are typed, and what they accept.
import unicode
import ./amounts {
  Hour, Hours, Kw, Money, PerKwh, Price, RunningCost, StartCost, hours_in_day, max_hours,
}
import ./generator { Carried, Generator, Name }
import ./naming { has_distinct_names, repeated_name }
import ./plan { Forecast, Plan }

pub type Subject = new_generator | generator(Size) | forecast(Hour) | grid

pub table Field  | label: Str {
  generator_name | "Name"
  min_kw         | "Minimum output, kW"
  max_kw         | "Maximum output, kW"
  running_cost   | "Running cost per kWh"
  start_cost     | "Cost of each start"
  min_hours_on   | "Minimum hours on"
  min_hours_off  | "Minimum hours off"
  carried_state  | "On or off as yesterday ends"
  carried_hours  | "Hours it has been so by then"
  demand_kw      | "Demand, kW"
  solar_kw       | "Solar, kW"
  price          | "Grid price per kWh"
  grid_limit_kw  | "Most that can be imported, kW"
}

// A field keeps its `current` value unless something is typed, so typing replaces it.
pub data Entry { field: Field, current: Text, typed: Text = "" }

pub data Refusal { field: Field, reason: Text }

pub data Form { subject: Subject, entries: List<Entry>, refusal: Refusal? = none }

const generator_fields: List<Field> = [
  :generator_name,
  :min_kw,
  :max_kw,
  :running_cost,
  :start_cost,
  :min_hours_on,
  :min_hours_off,
  :carried_state,
  :carried_hours,
]

pub fn Form.new(subject: Subject, plan: Plan) -> Form {
  values: List<(Field, Text)> = match subject {
    :new_generator => generator_fields.map(field => (field, Text()))
    :generator(i) => generator_values(plan.generators[i])
    :forecast(hour) => [
      (:demand_kw, "{plan.forecast[hour].demand_kw}"),
      (:solar_kw, "{plan.forecast[hour].solar_kw}"),
      (:price, "{plan.forecast[hour].price}"),
    ]
    :grid => [(:grid_limit_kw, "{plan.grid_limit_kw}")]
  }

  Form { subject, entries: values.map(((field, current)) => Entry { field, current }) }
}

fn generator_values(generator: Generator) -> List<(Field, Text)> {
  [
    (:generator_name, generator.name),
    (:min_kw, "{generator.min_kw}"),
    (:max_kw, "{generator.max_kw}"),
    (:running_cost, "{generator.running_cost}"),
    (:start_cost, "{generator.start_cost}"),
    (:min_hours_on, "{generator.min_hours_on}"),
    (:min_hours_off, "{generator.min_hours_off}"),
    (:carried_state, if generator.carried.is_on { "on" } else { "off" }),
    (:carried_hours, "{generator.carried.hours}"),
  ]
}

// Puts the form's values in the plan. After a Refusal, the plan has to be thrown away.
pub fn Form.apply(self, edit plan: Plan) {
  // A plan with two of one name would be saved, and then refused when it was opened.
  claim if succeeds { has_distinct_names(plan.generators) }

  match @subject {
    :new_generator => plan.generators.push(@read_generator())
    :generator(i) => {
      Generator { is_on, marks, .. } = plan.generators[i]
      plan.generators[i] = Generator { ..@read_generator(), is_on, marks }
    }
    :forecast(hour) => {
      demand_kw = @read_kw(:demand_kw)
      solar_kw = @read_kw(:solar_kw)
      plan.forecast[hour] = Forecast { demand_kw, solar_kw, price: @read_price() }
    }
    :grid => plan.grid_limit_kw = @read_kw(:grid_limit_kw)
  }

  if repeated_name(plan.generators) is not none {
    fail Refusal { field: :generator_name, reason: "Another generator has that name." }
  }
}

// It stays all day in the state that it's carried over in.
fn Form.read_generator(self) -> Generator {
  name = Name.of(@text(:generator_name))
    else fail Refusal { field: :generator_name, reason: "Type a name, with no control characters." }
  min_kw = @read_kw(:min_kw)
  max_kw = @read_kw(:max_kw)
  if max_kw < min_kw {
    fail Refusal { field: :max_kw, reason: "That's below the minimum output." }
  }

  running_cost = @read_running_cost()
  start_cost = @read_start_cost()
  min_hours_on = @read_hours(:min_hours_on)
  min_hours_off = @read_hours(:min_hours_off)
  carried = Carried { is_on: @read_carried_state(), hours: @read_hours(:carried_hours) }
  Generator {
    name,
    min_kw,
    max_kw,
    running_cost,
    start_cost,
    min_hours_on,
    min_hours_off,
    carried,
    is_on: [carried.is_on; hours_in_day],
  }
}

fn Form.text(self, field: Field) -> Str {
  entry = @entries.first_where(each => each.field == field) else panic("the form has that field")
  typed = unicode.trim(entry.typed)
  if typed.is_empty() { entry.current } else { typed }
}

fn Form.read_kw(self, field: Field) -> Kw {
  if @text(field).to_int() is some(number) and Kw.of(number) is some(kw) { return kw }
  fail Refusal { field, reason: "Type whole kilowatts, from 0 to {amounts.max_kw}." }
}

fn Form.read_hours(self, field: Field) -> Hours {
  if @text(field).to_int() is some(number) and Hours.of(number) is some(hours) { return hours }
  fail Refusal { field, reason: "Type whole hours, from 0 to {max_hours}." }
}

fn Form.read_price(self) -> Price {
  if PerKwh.read(@text(:price)) is some(number) and Price.of(number) is some(price) { return price }
  fail Refusal { field: :price, reason: "Type a price from -9999.9999 to 9999.9999." }
}

fn Form.read_running_cost(self) -> RunningCost {
  if PerKwh.read(@text(:running_cost)) is some(number) and RunningCost.of(number) is some(cost) {
    return cost
  }

  fail Refusal { field: :running_cost, reason: "Type a cost from 0 to 9999.9999." }
}

fn Form.read_start_cost(self) -> StartCost {
  if Money.read(@text(:start_cost)) is some(number) and StartCost.of(number) is some(cost) {
    return cost
  }

  fail Refusal { field: :start_cost, reason: "Type a cost from 0 to 999999999.99." }
}

fn Form.read_carried_state(self) -> Bool {
  match @text(:carried_state).lower_ascii() {
    "on" => true
    "off" => false
    else => fail Refusal { field: :carried_state, reason: "Type on or off." }
  }
}
