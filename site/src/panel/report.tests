import ../land/islands { river_named, run_until }
import ../lesson/naming { names_after }

// The words for a line in which the Madder robs the Rowan, while they show these rivers' colors.
fn words_for(thiefs: Str, victims: Str, names: Names = Names()) -> Text? {
  (thief_color, victim_color) = (river_named(thiefs), river_named(victims))
  color_text(
    Capture {
      number: 1,
      tick: 0,
      elbow: 0,
      thief: 0,
      victim: 1,
      area: 48,
      thief_color,
      victim_color,
    },
    names,
  )
}

test "a line says whose color each of its rivers showed, thief first, unless it was its own" {
  expect words_for("Madder", "Rowan") is none
  shared = each("Madder", "Rowan", "Gorse")
  expect words_for(shared, shared) == "They share a mouth, so both have the {shared}'s color."

  of_thief = "The Madder shares a mouth, and has the Gorse's color."
  of_victim = "The Rowan shares a mouth, and has the Fern's color."
  expect words_for("Gorse", "Rowan") == of_thief
  expect words_for("Madder", "Fern") == of_victim
  expect words_for("Gorse", "Fern") == "{of_thief} {of_victim}"
}

test "those words use the teacher's names" {
  names = names_after([("Madder", "Wye"), ("Rowan", "Usk"), ("Gorse", "Dee"), ("Fern", "Taf")])
  expect words_for("Gorse", "Gorse", names: names)
    == "They share a mouth, so both have the Dee's color."
  expect words_for("Gorse", "Fern", names: names)
    == "The Wye shares a mouth, and has the Dee's color. The Usk shares a mouth, and has the Taf's color."
}

// The thief, the victim, the km² and any added words of each line of one year.
fn lines_of_year(seed: Int, year: Int) -> List<(Text, Text, Int, Text?)> {
  var land = Landscape.from_seed(seed)
  run_until(edit land, year)
  names = Names()
  land.captures.latest
    .filter(line => line.tick == land.ticks)
    .map(
      line => (names.of(line.thief), names.of(line.victim), line.area / 16, color_text(line, names))
    )
}

test "a thief that shows its victim's color has a line that says so" {
  set_time_limit(10m)
  expect lines_of_year(1, 381_500)
    == [("Damson", "Mint", 91, "They share a mouth, so both have the Mint's color.")]
}

test "a thief that shows a third river's color has a line that says whose" {
  set_time_limit(10m)
  expect lines_of_year(2, 1_321_500)
    == [("Woad", "Sorrel", 22, "The Woad shares a mouth, and has the Minnow's color.")]
}
