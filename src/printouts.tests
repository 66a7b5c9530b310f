// Prints a design to a Text, and takes such a text apart.
import ./designer { Design }
import ./report
import ./tape { Layout }

pub fn printout(design: Design, layout: Layout? = none) -> Text {
  var printed = List<u8>()
  report.write(design, piece => printed.extend(piece), :left_out, layout)
  printed.into_text() else panic("it's ASCII")
}

// These are in the order that they're printed. The summary has no title.
pub table Section | title: Str {
  summary         | ""
  drawing         | "RING"
  arcs            | "ARCS TO PAINT"
  sensors         | "SENSORS"
  decoding        | "DECODING TABLE"
}

pub fn section(printed: Str, wanted: Section) -> Str {
  sections = printed.split_text("\n\n").list()
  expect sections.size == Section.all.size and sections[Int(wanted)].starts_with(wanted.title)
  sections[Int(wanted)]
}

// Returns the words of each row in a section, below its three lines of headings.
pub fn rows(printed: Str, wanted: Section) -> List<List<Str>> {
  section(printed, wanted).lines()[3..].map(line => line.words().list())
}
