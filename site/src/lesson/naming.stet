// What a lesson calls its rivers. The land knows a river only by its id, so a name is only words,
// and goes wherever the island passes that id.
//
// There are two rules for which names can be used, and which are alike. Rename's is the stricter,
// since it also sees through blanks. A file's came first, and has to stay as it is, or a lesson
// that was saved under it might no longer open.
import unicode
import extra/text_order
import ../land/rivers { RiverId, all_ids }

pub const most_characters = 16

// Any name that a file may hold. A character is what a reader sees as one, such as a letter with
// all its accents.
pub type Name = Text where unicode.grapheme_count(it) <= most_characters and is_fit_for_file(it)

fn is_fit_for_file(name: Str) -> Bool {
  not file_key(name).is_empty() and not has_control_code(name)
}

// Those from U+2028 on break the line, or set the direction of all that follows the name.
fn has_control_code(name: Str) -> Bool {
  for c in name.chars {
    if c is '\u{0}'..='\u{1F}' | '\u{7F}'..='\u{9F}' { return true }
    if c is '\u{2028}'..='\u{202E}' | '\u{2066}'..='\u{2069}' { return true }
  }

  false
}

// In a file, two names are alike if they have the same key. That leaves out capitals, extra spaces
// and the characters that Unicode says to ignore.
fn file_key(name: Str) -> Text {
  var seen = ""
  for c in name.chars {
    if not unicode.is_default_ignorable(c) { seen.push_char(c) }
  }

  unicode.name_key(unicode.words(seen).list().join(" "))
}

// `own` has the teacher's names.
pub data Names { own: Map<RiverId, Name> = Map() } where are_distinct_in_file(own)

// A river that isn't flowing counts too, since it may be in another year.
fn are_distinct_in_file(own: Map<RiverId, Name>) -> Bool {
  own.all(
    (river, name) => name != rivers.names[river] and namesake_in_file(own, river, name) is none
  )
}

pub proof fn no_two_rivers_share_a_name(names: Names, a: RiverId, b: RiverId) {
  claim a == b or names.of(a) != names.of(b)
}

pub fn Names.new() -> Names {
  claim every river: RiverId { result.of(river) == rivers.names[river] }

  Names {}
}

pub fn Names.of(self, river: RiverId) -> Text {
  claim result == (@own.get(river) else rivers.names[river])

  name_in(@own, river)
}

pub fn Names.is_own(self, river: RiverId) -> Bool { @own.has(river) }

fn name_in(own: Map<RiverId, Name>, river: RiverId) -> Text {
  own.get(river) else rivers.names[river]
}

// Another river whose name a file would count as this one.
fn namesake_in_file(own: Map<RiverId, Name>, river: RiverId, name: Str) -> RiverId? {
  wanted = file_key(name)
  all_ids.first_where(other => other != river and file_key(name_in(own, other)) == wanted)
}

// The rest of the rules are Rename's own. A blank shows nothing, though Unicode calls it neither a
// space nor ignorable. A saved lesson may have a name that's just a blank, or differs by one.
fn without_blanks(name: Str) -> Text {
  var rest = ""
  for c in name.chars {
    if c is '\u{2800}' | '\u{FFF9}'..='\u{FFFC}' | '\u{13441}' | '\u{13442}' { continue }
    if c is '\u{16FE4}' | '\u{1D159}' { continue }
    rest.push_char(c)
  }

  rest
}

fn visible_letters(name: Str) -> Text { file_key(without_blanks(name)).replace(" ", "") }

// Rename refuses any other name as `cant_be_shown`.
fn can_be_shown(name: Str) -> Bool {
  is_fit_for_file(name) and not visible_letters(name).is_empty()
}

// A blank may stand for a space or for nothing, so where there's one, only the letters count.
fn are_alike_for_rename(a: Str, b: Str) -> Bool {
  has_blank = without_blanks(a) != a or without_blanks(b) != b
  file_key(a) == file_key(b) or (has_blank and visible_letters(a) == visible_letters(b))
}

pub type Refusal = too_long | cant_be_shown | taken(by: RiverId)

// The names once one river has what was typed for it.
pub fn Names.renamed(self, river: RiverId, typed: Str) -> Names {
  spec bare = unicode.trim(typed)
  spec asked = if bare.is_empty() { rivers.names[river] } else { bare }
  claim succeeds
    == (unicode.grapheme_count(asked) <= 16 and can_be_shown(asked) and every other: RiverId {
      other == river or not are_alike_for_rename(@of(other), asked)
    })

  claim if succeeds {
    result.of(river) == asked
      and every other: RiverId { other == river or result.of(other) == @of(other) }
  }

  // Leaving a name as it was is no step.
  claim if succeeds and asked == @of(river) { result == self }

  trimmed = unicode.trim(typed)
  wanted = if trimmed.is_empty() { rivers.names[river] } else { trimmed }
  if unicode.grapheme_count(wanted) > most_characters { fail Refusal.too_long }
  if not can_be_shown(wanted) { fail Refusal.cant_be_shown }
  name = Name(wanted)
  alike = all_ids.first_where(other => other != river and are_alike_for_rename(@of(other), name))
  if alike is some(other) { fail Refusal.taken(other) }

  var own = @own
  if name == rivers.names[river] { _ = own.swap_remove(river) } else { own[river] = name }
  Names { own }
}

pub fn Names.in_alphabetical_order(self, ids: [RiverId]) -> List<RiverId> {
  claim is_permutation(result, ids)

  ids.sorted_by(river => text_order.sort_key(@of(river)))
}
