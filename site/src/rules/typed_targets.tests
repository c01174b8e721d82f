test "a list can have commas or tabs, comments, blank lines and fluxes" {
  listing =
    read_list("# Mine\r\nPictor A, 05:19:49.7, -45:46:44, 30\r\n\r\nNGC 1, 2\t10.5\t-0.5\t\n")
  expect listing.mistakes.is_empty()
  expect listing.targets == [
    Target { name: "Pictor A", position: position.at("05:19:49.7", "-45:46:44"), flux: 30.0 },
    Target { name: "NGC 1, 2", position: position.at("00:42", "-00:30") },
  ]
}

test "each mistake is given with its line" {
  listing = read_list("A 1 2\n\n,1,2\nC,25:00,2\nD,1,95\nE,1,2,0\nF,1,2")
  expect listing.targets.size == 1
  expect listing.mistakes.map(mistake => mistake[..19]) == [
    "Line 1: Give a name",
    "Line 3: The target ",
    "Line 4: The right a",
    "Line 5: The declina",
    "Line 6: The signal ",
  ]
}

test "every line with something on it is a target, or has something said of it" (
  lines: List<(Bool, Text)>,
) {
  text = lines.map(((has_mark, rest)) => if has_mark { "#{rest}" } else { rest }).join("\n")
  listing = read_list(text)
  expect listing.targets.size + listing.mistakes.size + listing.notes.size
    == text.lines().count(line => not line.is_blank())
}
