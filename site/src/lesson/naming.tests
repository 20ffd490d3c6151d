import ../land/islands { river_named }
import ./script { Script, left_alone }

// Each pair is a river's usual name, and what's typed for it.
pub fn names_after(renames: [(Str, Str)]) -> Names {
  var names = Names()
  for (usual, typed) in renames { names = names.renamed(river_named(usual), typed) }
  names
}

fn heron_as(typed: Str) -> Text { names_after([("Heron", typed)]).of(river_named("Heron")) }

test "a name loses the spaces at its ends, and an empty one brings back the island's" {
  expect heron_as("  Afon Dŵr ") == "Afon Dŵr" and heron_as("\u{3000}長江\u{A0}") == "長江"
  expect heron_as("<b>Wey</b>") == "<b>Wey</b>" and heron_as("HERON") == "HERON"
  expect names_after([("Heron", "Wey"), ("Heron", each("", "   ", "Heron"))]) == Names()
}

test "a name has up to 16 characters, in any alphabet, with accents as part of their letters" {
  expect heron_as(" Upper Blackwater ") == "Upper Blackwater"
  expect heron_as("Little Blackwater") fails Refusal.too_long
  character = each(
    "ŵ",
    "w\u{302}",
    "Ж",
    "江",
    "ن",
    "गं",
    "𐐀",
    "🏴\u{e0067}\u{e0062}\u{e0077}\u{e006c}\u{e0073}\u{e007f}",
  )
  expect heron_as(character.repeat(16)) == character.repeat(16)
  expect heron_as(character.repeat(17)) fails Refusal.too_long
}

test "a name is refused if nothing of it would show, or it has a control code" {
  typed =
    each("\u{200B}", "\u{3164} \u{3164}", "a\tb", "a\nb", "a\u{2028}b", "\u{202E}Wey", "a\u{0}")
  expect heron_as(typed) fails Refusal.cant_be_shown

  // Persian is spelled with this invisible character.
  expect heron_as("زاینده\u{200C}رود") == "زاینده\u{200C}رود"
}

test "a name is refused if it looks like another river's" {
  (names, heron) = (names_after([("Madder", "Afon Dŵr")]), river_named("Heron"))
  alike = each("Afon Dŵr", "AFON DŴR", "Afon  Dŵr", "Afon Dw\u{302}r", "Afon Dŵr\u{200B}")
  expect names.renamed(heron, alike) fails Refusal.taken(0)
  expect names.renamed(heron, "rowan") fails Refusal.taken(1)
  for unlike in ["Afon Dwr", "AfonDŵr"] { expect names.renamed(heron, unlike).of(heron) == unlike }
}

// Spaces, characters that Unicode says to ignore, and blanks that it counts as neither.
const unseen = [
  " ", "\u{A0}", "\u{200B}", "\u{3164}", "\u{2800}", "\u{FFF9}", "\u{FFFC}", "\u{13441}",
  "\u{16FE4}", "\u{1D159}",
]

type Unseen = Int where 0 <= it < unseen.size

test "whatever doesn't show is no name, and doesn't make one different" (
  before: List<Unseen>,
  after: List<Unseen>,
) {
  (start, end) = (before.map(k => unseen[k]).join(""), after.map(k => unseen[k]).join(""))
  for middle in ["", "Madder"] {
    name = heron_as("{start}{middle}{end}") catch _ { continue }
    expect name == "Heron"
  }
}

test "a blank doesn't make a name different, whether it's added or takes the place of a space" {
  (names, heron) = (names_after([("Madder", "Afon Dŵr")]), river_named("Heron"))
  alike = each("Afon\u{2800}Dŵr", "Af\u{2800}on Dŵr", "Af\u{2800}on\u{2800}Dŵr")
  expect names.renamed(heron, alike) fails Refusal.taken(0)
  expect names_after([("Madder", alike), ("Heron", "Afon Dŵr")]) fails Refusal.taken(0)
}

test "a lesson whose name has a blank that's now refused still opens, and its rivers can be renamed" {
  var own = Map<RiverId, Name>()
  own[1] = Name.of(each("\u{2800}", "Madder\u{2800}")) else panic("a file may have it")
  names = Names { own }
  expect Script.from_file(left_alone(13, 0, names: names))?.names == names
  expect names.renamed(2, "Wye").of(2) == "Wye" and names.renamed(1, "") == Names()
}

test "a usual name is free once its river is renamed, and can't come back while it's in use" {
  names = names_after([("Rowan", "Wye"), ("Madder", "Rowan")])
  expect names.renamed(1, "") fails Refusal.taken(0)
  expect names.renamed(0, "").renamed(1, "") == Names()
}

test "alphabetical order goes by the teacher's names, whatever their capitals and accents" {
  names =
    names_after([("Madder", "Волга"), ("Rowan", "afon"), ("Copper", "Élorn"), ("Sedge", "Zab")])
  expect names.in_alphabetical_order([0, 1, 2, 3, 4, 5]).map(river => names.of(river))
    == ["afon", "Amber", "Élorn", "Gorse", "Zab", "Волга"]
}

test "whatever is typed, only that river's name changes, and a file keeps it" (
  renames: List<(RiverId, Text)>,
) {
  var names = Names()
  for (river, typed) in renames {
    after = names.renamed(river, typed) catch _ { continue }
    for other in all_ids { expect other == river or after.of(other) == names.of(other) }
    expect Script.from_file(left_alone(13, 0, names: after))?.names == after
    names = after
  }
}
