// A saved design, and the fields that it can be searched by.
import bytes { Bytes }
import unicode
import ./keys

pub type Amount = Int where it >= 1, "must be 1 or more"

// The style and the subject are categories: paths from the general to the particular, such as
// "animal/fish/koi". The size is in centimeters.
pub data Design { name: Text, size: Amount, style: Text, subject: Text, minutes: Amount }

pub Design is Bytes { is_saved = true }

pub type Field = size | style | subject | minutes

pub table Problem   | message: Str {
  blank_name        | "a name can't be blank"
  control_character | "names, styles and subjects can't have control characters"
  blank_part        | "no part of a style or a subject can be blank"
  ladder_mark       | "a style or a subject can't have a comma or an @"
  ladder_word       | "a style or a subject can't begin with the part \"any\" or \"parent\""
}

// Checks a design as someone typed it, and returns it in the form that's saved.
pub fn Design.normalized(self) -> Design {
  name = unicode.trim(@name)
  if name.is_empty() { fail Problem.blank_name }
  if has_control_character(name) { fail Problem.control_character }
  Design { ..self, name, style: parse_category(@style), subject: parse_category(@subject) }
}

// Returns the category in lower case, with no spaces around its parts.
pub fn parse_category(typed: Str) -> Text {
  parts = typed.split('/').map(part => unicode.nfc(unicode.lower(unicode.trim(part))))
  if parts.any(part => part.is_empty()) { fail Problem.blank_part }
  if parts.any(part => has_control_character(part)) { fail Problem.control_character }
  if parts.any(part => part.has(',') or part.has('@')) { fail Problem.ladder_mark }
  if parts[0] == "any" or parts[0] == "parent" { fail Problem.ladder_word }
  parts.join("/")
}

fn has_control_character(text: Str) -> Bool {
  text.char_list().any(c => c is '\u{0}'..='\u{1f}' | '\u{7f}'..='\u{9f}')
}

// Names that differ only in case belong to the same design.
pub fn name_key(name: Str) -> List<u8> { unicode.name_key(name).into_bytes() }

// The form in which categories are compared. It isn't for showing: "weiß" becomes "weiss".
pub fn folded(category: Str) -> Text { unicode.name_key(category) }

pub fn Design.key(self, field: Field) -> List<u8> {
  match field {
    :size => keys.of_number(@size)
    :style => keys.of_path(folded(@style))
    :subject => keys.of_path(folded(@subject))
    :minutes => keys.of_number(@minutes)
  }
}
