test "a list can have commas or tabs, comments, blank lines and fluxes" {
  listing =
    read_list("# Mine\r\nPictor A, 05:19:49.7, -45:46:44, 30\r\n\r\nNGC 1, 2\t10.5\t-0.5\t\n")
  expect listing.mistakes.is_empty()
  expect listing.targets == [
    NamedTarget {
      name: "Pictor A",
      target: Target { position: position.at("05:19:49.7", "-45:46:44"), flux: 30.0 },
    },
    NamedTarget { name: "NGC 1, 2", target: Target { position: position.at("00:42", "-00:30") } },
  ]
}

test "each mistake is given with its line" {
  listing = read_list("A 1 2\n\n,1,2\nC,25:00,2\nD,1,95\nE,1,2,0\nF,1,2")
  expect listing.targets.size == 1
  expect listing.mistakes.map(mistake => mistake[..19]) == [
    "Line 1: Give a name",
    "Line 3: The target ",
    "Line 4: The right a",
    "Line 5: The declina",
    "Line 6: The signal ",
  ]
}

test "every line with something on it is a target, or has something said of it" (
  lines: List<(Bool, Text)>,
) {
  text = lines.map(((has_mark, rest)) => if has_mark { "#{rest}" } else { rest }).join("\n")
  listing = read_list(text)
  expect listing.targets.size + listing.mistakes.size + listing.notes.size
    == text.lines().count(line => not line.is_blank())
}

data Figure { whole: Whole, tenth: Tenth? }

type Whole = Int where 1 <= it < 90
type Tenth = Int where 0 <= it <= 9

fn Figure.text(self, mark: Str) -> Text {
  if @tenth is some(tenth) { "{@whole}{mark}{tenth}" } else { "{@whole}" }
}

test "a line with spaces or tabs between its cells is read as she meant it, or is a mistake" (
  ra: Figure,
  dec: Figure,
  flux: Figure?,
) {
  (between, mark, sign) = (each(", ", " , ", "\t"), each(".", ","), each("", "-"))
  figures = [some(ra), some(dec), flux].filter_map(it => it)
  cells = ["NGC 1", ra.text(mark), sign + dec.text(mark)] + figures[2..].map(it => it.text(mark))
  listing = read_list(cells.join(between))
  if mark == "," and figures.any(it => it.tenth is not none) {
    expect listing.targets.is_empty() and listing.mistakes.size == 1
    expect between == "\t" or listing.mistakes[0].contains("decimal point")
  } else {
    expect listing.targets == [
      NamedTarget {
        name: "NGC 1",
        target: Target {
          position: position.at(ra.text("."), sign + dec.text(".")),
          flux: exposure.read_flux(flux?.text(".") else "25") else panic("it's a flux"),
        },
      },
    ]
  }
}

test "only a line that has both kinds of comma is taken to have a decimal one" {
  listing = read_list("A,150,-20,5\nB,150, -20\nC, 150,-20\n# G1,2, north\nP1,150, -20")
  expect listing.targets.map(it => it.name) == ["A", "B", "C"] and listing.notes.size == 1
  expect listing.mistakes.map(mistake => mistake[..27]) == ["Line 5: Use a decimal point"]
}
