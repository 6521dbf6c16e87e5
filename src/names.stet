// The text that staff type to name things.

// The short name that commands use for a title, a branch or a publisher.
pub type Code = Text where is_code(it), "has to be lower-case letters, digits and dashes"

// A name, or one line of an address.
pub type Line = Text where is_line(it), "has to be one line of text"

pub data Contact { name: Line, address: List<Line> }

pub fn Contact.one_line(self) -> Text { "{@name}, {@address.join(", ")}" }

pub fn is_code(text: Str) -> Bool {
  not text.is_empty() and text.bytes.all(byte => byte is 'a'..='z' | '0'..='9' | '-')
}

pub fn is_line(text: Str) -> Bool {
  not text.is_blank() and not text.chars.any(char => char.is_unsafe_to_print())
}

expect is_code("east-2") and not is_code("") and not is_code("East")
expect is_line("Bibliothèque") and not is_line(" ") and not is_line("a\nb")
