// What a lesson calls its rivers. The land knows a river only by its id, so a name is only words,
// and goes wherever the island passes that id.
import unicode
import extra/text_order
import ../land/rivers { RiverId, river_limit }

pub const most_characters = 16

// A character is what a reader sees as one, such as a letter with all its accents.
pub type Name = Text where unicode.grapheme_count(it) <= most_characters and can_be_shown(it)

fn can_be_shown(name: Str) -> Bool { not look_of(name).is_empty() and not has_control_code(name) }

// The last two ranges set the direction of whatever follows, which could be the rest of a line.
fn has_control_code(name: Str) -> Bool {
  for c in name.chars {
    if unicode.category(c) is :control | :line_separator | :paragraph_separator { return true }
    if c is '\u{202A}'..='\u{202E}' | '\u{2066}'..='\u{2069}' { return true }
  }

  false
}

// Names that differ only in capitals, extra spaces or invisible characters have the same look.
fn look_of(name: Str) -> Text {
  var seen = ""
  for c in name.chars {
    if not unicode.is_default_ignorable(c) { seen.push_char(c) }
  }

  unicode.name_key(unicode.words(seen).list().join(" "))
}

// `own` has the teacher's names. Each is unlike that of every other river, flowing or not.
pub data Names { own: Map<RiverId, Name> = Map() }
  where own.all((river, name) => name != rivers.names[river] and rival(own, river, name) is none)

pub fn Names.new() -> Names {
  claim every river: RiverId { result.of(river) == rivers.names[river] }

  Names {}
}

pub fn Names.of(self, river: RiverId) -> Text { name_in(@own, river) }

pub fn Names.is_own(self, river: RiverId) -> Bool { @own.has(river) }

fn name_in(own: Map<RiverId, Name>, river: RiverId) -> Text {
  own.get(river) else rivers.names[river]
}

// Another river whose name looks like this one.
fn rival(own: Map<RiverId, Name>, river: RiverId, name: Str) -> RiverId? {
  look = look_of(name)
  for other in 0..river_limit {
    if other != river and look_of(name_in(own, other)) == look { return other }
  }

  none
}

pub type Refusal = too_long | cant_be_shown | taken(by: RiverId)

// The names once one river has what was typed for it.
pub fn Names.renamed(self, river: RiverId, typed: Str) -> Names {
  trimmed = unicode.trim(typed)
  wanted = if trimmed.is_empty() { rivers.names[river] } else { trimmed }
  if unicode.grapheme_count(wanted) > most_characters { fail Refusal.too_long }
  name = Name.of(wanted) else fail Refusal.cant_be_shown
  if rival(@own, river, name) is some(other) { fail Refusal.taken(other) }

  var own = @own
  if name == rivers.names[river] { _ = own.swap_remove(river) } else { own[river] = name }
  Names { own }
}

pub fn Names.in_alphabetical_order(self, ids: [RiverId]) -> List<RiverId> {
  ids.sorted_by(river => text_order.sort_key(@of(river)))
}
