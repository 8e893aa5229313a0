// Fits generators' names into columns. Names often differ only at the end, so it's the middle
// that's cut.
import unicode
import extra/tui { display_width }
import ./generator { Generator }

const kept_at_each_end = 4

// The ends are kept even if they don't fit, so give it at least `least_name_width`.
pub fn shorten(name: Str, width: Int) -> Text {
  if display_width(name) <= width { return name }
  letters = unicode.graphemes(name).list()
  var kept = 2 * kept_at_each_end
  if letters.size <= kept { return name }

  while kept + 1 < letters.size and display_width(ends(letters, kept + 1)) <= width { kept += 1 }
  ends(letters, kept)
}

fn ends(letters: [Str], kept: Size) -> Text {
  "{letters.first_items(kept - kept / 2).join("")}…{letters.last_items(kept / 2).join("")}"
}

// The narrowest column that all their names can be shortened to.
pub fn least_name_width(generators: [Generator]) -> Size {
  generators.map(each => display_width(shorten(each.name, 0))).max() else 0
}
