// Decides which names are one region, and how that region is shown. A region that was split by a
// stray capital or space would get two deductibles and two ceilings.
import unicode

// U+2800 is the Braille cell with no dots.
fn is_invisible(c: Char) -> Bool {
  unicode.is_default_ignorable(c) or unicode.category(c) == :control or c == '\u{2800}'
}

// Says whether the character doesn't matter around a name. Unicode counts three more control
// characters as spaces, but they're invisible like the rest.
fn is_padding(c: Char) -> Bool {
  c is '\t' | '\n' | '\r' or (c.is_space() and not is_invisible(c))
}

const dot_above = '\u{307}'

// Says whether normalizing puts the character before a dot above, as it does an accent below.
fn sorts_before_dot(c: Char) -> Bool { unicode.nfd("{dot_above}{c}") != "{dot_above}{c}" }

// Drops each dot that sits right on an i, from a name whose accents are separate and in order.
fn without_dots_on_i(take name: Text) -> Text {
  if not name.contains("{dot_above}") { return name }

  var kept = "", is_on_i = false
  for c in name.chars {
    if is_on_i and c == dot_above { continue }

    is_on_i = c == 'i' or (is_on_i and sorts_before_dot(c))
    kept.push_char(c)
  }

  kept
}

// Names that differ only in case have the same key. Turkish pairs i with İ and ı with I, where
// English pairs i with I, so all four count as one letter. Folding turns İ into an i and a dot.
// `unicode.name_key` won't do here, as it trims some invisible characters.
pub fn caseless_key(name: Str) -> Text {
  unicode.nfc(without_dots_on_i(unicode.fold_full(unicode.nfd(name.replace("ı", "i")))))
}

// Names also share this key if they differ in their spacing, or in characters that aren't drawn.
fn appearance_key(name: Str) -> Text {
  var drawn = ""
  for c in name.chars {
    if not c.is_space() and not is_invisible(c) { drawn.push_char(c) }
  }

  caseless_key(drawn)
}

// The first spelling of each region, under the keys of all the names that it's had.
//
// After "West Port", `by_case` has it under "west port", and `by_appearance` under "westport". So
// "WEST PORT" is the same region, while "Westport" is new by case but not by appearance, and is
// refused.
//
// One region can have several keys by appearance. "ᾳ" is "ΑΙ" in capitals, but if each is followed
// by a space and an accent, then leaving out the space puts that accent on the alpha of the first
// and on the iota of the second.
pub type Spellings { by_case: Map<Text, Text> = Map(), by_appearance: Map<Text, Text> = Map() }

pub fn Spellings.new() -> Spellings { Spellings {} }

pub type BadName = blank | lookalike

// Returns the first spelling of the name's region, which is the name itself if the region is new.
fn Spellings.first_spelling(edit self, name: Str) -> Text {
  caseless = caseless_key(name)
  if @by_case.get(caseless) is some(known) and known == name { return known }

  appearance = appearance_key(name)
  if appearance.is_empty() { fail BadName.blank }

  first = @by_case.get_or_insert(caseless, name)
  if @by_appearance.get_or_insert(appearance, first) != first { fail BadName.lookalike }

  first
}

// Returns the region that a cell names, as the reports show it.
//
// A name is matched without its padding, and shown without any white space around it. So "Bay" with
// a form feed after it is refused beside a plain "Bay", but by itself is shown as "Bay".
pub fn Spellings.region_of(edit self, cell: Str) -> Text {
  matched = unicode.trim_where(cell, is_padding)
  unicode.trim(@first_spelling(matched))
}
