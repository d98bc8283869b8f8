// Required text has to have something to see. The saved types don't say so, since rows that an
// earlier release saved still have to load.
import calls
import unicode

pub fn check_is_visible(text: Str, field: Literal) {
  for c in text.chars {
    if unicode.is_printable(c) and not c.is_space() and not unicode.is_default_ignorable(c) {
      return
    }
  }

  fail calls.invalid("Enter something that can be seen.", field: field)
}
