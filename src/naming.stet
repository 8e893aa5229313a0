// Operators know a generator by its name, whatever its capitals. So that's how it's found in
// another day's plan, and two in one plan can't share one.
import unicode
import ./generator { Generator, Name }

pub spec fn has_same_name(a: Generator, b: Generator) -> Bool {
  unicode.name_key(a.name) == unicode.name_key(b.name)
}

pub spec fn has_distinct_names(generators: [Generator]) -> Bool {
  every j, later in generators {
    every earlier in generators[..j] { not has_same_name(earlier, later) }
  }
}

fn key_of(generator: Generator) -> Text { unicode.name_key(generator.name) }

pub fn repeated_name(generators: [Generator]) -> Name? {
  claim (result is none) == has_distinct_names(generators)

  var seen = Set<Text>()
  for generator in generators {
    if not seen.add(key_of(generator)) { return generator.name }
  }

  none
}

// A list of generators, in which one can be found by its name.
pub type Roster { pub readonly generators: [Generator], rows: Map<Text, Size> }
  claim every key, row in @rows { row < @generators.size and key_of(@generators[row]) == key }
  claim every generator in @generators { @rows.has(key_of(generator)) }

pub fn Roster.new(generators: [Generator]) -> Roster {
  claim result.generators == generators

  var rows = Map<Text, Size>()
  for row, generator in generators { rows[key_of(generator)] = row }
  Roster { generators, rows }
}

// The one that has the same name as `generator`.
pub fn Roster.namesake(self, generator: Generator) -> read Generator? {
  claim if result is some(found) {
    @generators.has(found) and has_same_name(found, generator)
  } else {
    every other in @generators { not has_same_name(other, generator) }
  }

  @generators[try @rows.get(key_of(generator))]
}
