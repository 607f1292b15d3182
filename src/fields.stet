// The kinds of text that planners send.

// The operator's own name for a crew member or a duty, such as D1042 or LE101-0327.
pub type Code = Text where is_code(it), "must be 1 to 40 letters, digits, hyphens or underscores"

// A person's name or an amendment's title. Both go into emails.
pub type Line = Text where is_line(it), "must be one line of 1 to 200 characters"

fn is_code(text: Str) -> Bool {
  1 <= text.size <= 40
    and text.bytes.all(byte => byte.is_letter() or byte.is_digit() or byte is '-' | '_')
}

fn is_line(text: Str) -> Bool {
  not text.is_blank()
    and text.char_count() <= 200
    and not text.char_list().any(char => char.is_unsafe_to_print())
}

expect is_code("LE101-0327") and not is_code("") and not is_code("a/b")
expect is_line("Siân O'Neill") and not is_line(" ") and not is_line("two\nlines")
