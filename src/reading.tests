// Reads screens and pages back, as a person would.

// Returns the text with each run of spaces made into one.
pub fn squeezed(text: Str) -> Text {
  text.lines().map(line => line.words().map(word => Text(word)).join(" ")).join("\n")
}

// The rows of a page's table, without their padding.
pub fn table_rows(page: Str) -> List<Text> {
  squeezed(page)
    .lines()
    .filter(line => line.words().list() is [_, "START" | "set" | "STOP", ..])
    .map(line => Text(line))
}

pub fn lines_under(page: Str, heading: Str) -> List<Text> {
  rest = page.cut_text("\n{heading}\n").1 else return []
  rest.cut_text("\n\n").0.lines().map(line => Text(line))
}

pub fn checks_on(page: Str) -> List<Text> { lines_under(page, "Check before switching anything") }

// The hours in stretches such as "03:00-05:00", which have to be in order, and can't touch.
pub fn hours_in(stretches: [Str]) -> List<Int> {
  var hours = List<Int>()
  for stretch in stretches {
    (some(from), some(to)) =
      (stretch[..2].to_int(), stretch[6..8].to_int()) else panic("it's times")
    expect from < to and hours.all(hour => hour < from - 1)
    for hour in from..to { hours.push(hour) }
  }

  hours
}
