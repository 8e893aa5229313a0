// Reads a day's forecast from a CSV file, which has one row for each hour.
import csv
import io
import ./amounts { Hour, Kw, Price, hours_in_day }
import ./plan { Forecast }
import ./wording { clock }

data Row { hour: Text, demand_kw: Kw, solar_kw: Kw, price: Price }
Row is csv.Csv

pub type BadHours = unreadable(line: Int) | repeated(line: Int, hour: Hour) | missing(Hour)

pub BadHours is Shown {
  fn text(self) -> Text {
    match self {
      :unreadable(line) => "line {line}: the hour must be 0 to 23, or 00:00 to 23:00"
      :repeated(line, hour) => "line {line}: there's already a row for {clock(hour)}"
      :missing(hour) => "there's no row for {clock(hour)}"
    }
  }
}

pub data BadForecast { reason: Text }

pub BadForecast is Shown {
  fn text(self) -> Text { "can't read the forecast: {@reason}" }
}

pub fn load_forecast(file: Path) -> [Forecast; hours_in_day] {
  read_forecast(io.read_text(file)) catch e { fail BadForecast { reason: "{e}" } }
}

pub fn read_forecast(text: Str) -> [Forecast; hours_in_day] {
  var forecast = [Forecast {}; hours_in_day], is_given = [false; hours_in_day]
  var reader = csv.named_reader(text, ',')
  reader.rename_columns(name => name.trim().lower_ascii())
  while reader.next() {
    row = reader.decode<Row>(csv.RecordOptions { trim_cells: true })
    hour = parse_hour(row.hour) else fail BadHours.unreadable(reader.line)
    if is_given[hour] { fail BadHours.repeated(reader.line, hour) }
    is_given[hour] = true
    forecast[hour] = Forecast { demand_kw: row.demand_kw, solar_kw: row.solar_kw, price: row.price }
  }

  if is_given.find(false) is some(hour) { fail BadHours.missing(hour) }
  forecast
}

fn parse_hour(text: Str) -> Hour? { Hour.of(try text.trim_suffix(":00").parse_digits(10)) }
