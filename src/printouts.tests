// The text of a design: how tests get one, and take it apart.
import ./designer { Design }
import ./report { Measure }

pub fn printout(design: Design, measure: Measure = :plain) -> Text {
  var printed = List<u8>()
  report.write(design, measure, piece => printed.extend(piece))
  printed.into_text() else panic("it's ASCII")
}

// These are in the order that they're printed. The summary has no title.
pub table Section | title: Str {
  summary         | ""
  drawing         | "RING"
  arcs            | "ARCS TO PAINT"
  sensors         | "SENSORS"
  decoding        | "DECODING TABLE"
}

pub fn section(printed: Str, wanted: Section) -> Str {
  sections = printed.split_text("\n\n").list()
  expect sections.size == Section.all.size and sections[Int(wanted)].starts_with(wanted.title)
  sections[Int(wanted)]
}

// Returns the words of each row in a section, below its three lines of headings.
pub fn rows(printed: Str, wanted: Section) -> List<List<Str>> {
  section(printed, wanted).lines()[3..].map(line => line.words().list())
}

const designs = embed "../test/designs/"

// Returns a whole design that the tool has to print.
pub fn saved_design(name: Str) -> Text {
  file = designs.first_where(design => design.0 == "{name}.txt") else panic("it's in test/designs")
  file.1.utf8() else panic("it's ASCII")
}
