// A saved design, and the fields that it can be searched by.
import bytes { Bytes }
import unicode
import ./keys

pub type Amount = Int where it >= 1, "must be 1 or more"

// The style and the subject each list one or more categories, with commas between them. A category
// is a path from the general to the particular, such as "animal/fish/koi", and never has a comma.
// The size is in centimeters.
pub data Design { name: Text, size: Amount, style: Text, subject: Text, minutes: Amount }

pub Design is Bytes { is_saved = true }

pub type Field = size | style | subject | minutes

pub table Problem   | message: Str {
  blank_name        | "a name can't be blank"
  control_character | "names, styles and subjects can't have control characters"
  blank_part        | "no part of a style or a subject can be blank"
  ladder_mark       | "a style or a subject can't have a comma or an @"
  ladder_word       | "a style or a subject can't begin with the part \"any\" or \"parent\""
}

// Checks a design as someone typed it, and returns it in the form that's saved.
pub fn Design.normalized(self) -> Design {
  name = unicode.trim(@name)
  if name.is_empty() { fail Problem.blank_name }
  if has_control_character(name) { fail Problem.control_character }
  Design { ..self, name, style: parse_categories(@style), subject: parse_categories(@subject) }
}

// Tidies each category of a list, and drops any that repeats an earlier one.
fn parse_categories(typed: Str) -> Text {
  if not typed.has(',') { return parse_category(typed) }  // This spares an import most of the work.

  var seen = Set<Text>()
  all = typed.split(',').map(category => parse_category(category))
  all.filter(category => seen.add(folded(category))).join(",")
}

// Returns the category in lower case, with no spaces around its parts.
pub fn parse_category(typed: Str) -> Text {
  parts = typed.split('/').map(part => unicode.nfc(unicode.lower(unicode.trim(part))))
  if parts.any(part => part.is_empty()) { fail Problem.blank_part }
  if parts.any(part => has_control_character(part)) { fail Problem.control_character }
  if parts.any(part => part.has(',') or part.has('@')) { fail Problem.ladder_mark }
  if parts[0] == "any" or parts[0] == "parent" { fail Problem.ladder_word }
  parts.join("/")
}

fn has_control_character(text: Str) -> Bool {
  text.char_list().any(c => c is '\u{0}'..='\u{1f}' | '\u{7f}'..='\u{9f}')
}

// Names that differ only in case belong to the same design.
pub fn name_key(name: Str) -> List<u8> { unicode.name_key(name).into_bytes() }

// The form in which categories are compared. It isn't for showing: "weiß" becomes "weiss".
pub fn folded(category: Str) -> Text { unicode.name_key(category) }

// Takes a design's style or subject.
pub fn folded_categories(list: Str) -> List<Text> {
  claim result.size > 0

  list.split(',').map(category => folded(category))
}

// The field's index has the design under each of these.
pub fn Design.keys(self, field: Field) -> List<List<u8>> {
  match field {
    :size => [keys.of_number(@size)]
    :style => folded_categories(@style).map(path => keys.of_path(path))
    :subject => folded_categories(@subject).map(path => keys.of_path(path))
    :minutes => [keys.of_number(@minutes)]
  }
}

pub spec fn Design.has_key_in(self, field: Field, range: keys.Range) -> Bool {
  any key in @keys(field) { range.has(key) }
}
