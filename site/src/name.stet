// What a challenge is called. A name from a link may have line breaks, which it keeps but never
// shows.
import unicode

const max_length = 24

// A name prints on one line, wherever it's put in a string or on the page. Its saves keep the line
// breaks, and so does `exact`, which is for links.
pub type Name = distinct Text where is_allowed(Str(it))

fn is_allowed(text: Str) -> Bool {
  1 <= text.char_count() <= max_length and unicode.trim(text) == text
}

// All of Unicode's. The pair comes first, since it's one break.
const line_breaks: List<Text> = [
  "\r\n",
  "\n",
  "\r",
  "\u{b}",
  "\u{c}",
  "\u{85}",
  "\u{2028}",
  "\u{2029}",
]

Name is Shown {
  fn text(self) -> Text {
    var shown = Text(self)
    for line_break in line_breaks { shown = shown.replace(line_break, " ") }
    shown
  }
}

pub fn Name.exact(self) -> Str { Str(self) }

// The name to save after an edit. The form shows line breaks as spaces, and leaving those as they
// are isn't a renaming.
pub fn Name.retyped_as(self, typed: Name) -> Name {
  if typed.exact() == "{self}" { self } else { typed }
}
