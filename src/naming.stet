// Compares names as a reader of the page would.
import calls
import unicode

// Two names have the same key if they differ only in case, in spacing, or in characters that can't
// be seen, which often come with a name that's pasted.
pub fn key(name: Str) -> Text {
  visible = unicode.split_where(name, is_invisible).join("")
  unicode.name_key(unicode.words(visible).join(" "))
}

fn is_invisible(char: Char) -> Bool {
  unicode.is_default_ignorable(char) or (unicode.category(char) is :control and not char.is_space())
}

// This isn't a `where` on the names' types, since those also have to fit the rows already saved.
pub fn check_is_readable(name: Str) {
  if key(name).is_empty() { fail calls.invalid("Enter a name that can be read.") }
}

expect key("Dana Lee") != key("Dan Alee") and key("Rene") != key("René")
