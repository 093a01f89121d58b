// The words that the rest of the program is written in.
import json { Json }

// People move from the source company into the target company.
pub type Company = source | target
pub Company is Json

// A person's id, or the name of a group, a resource or a wave. It's compared exactly, and has to be
// usable as one segment of a URL's path.
pub type Label = Text
  where is_label(it), "must be 1 to 200 bytes of printable text, with no space at either end"

fn is_label(text: Str) -> Bool {
  1 <= text.size <= 200
    and text == text.trim()
    and text != "."
    and text != ".."
    and not text.chars.any(char => char.is_unsafe_to_print())
}

expect is_label("R&D / Zürich")
expect not is_label(each("", " hr", "..", "a\nb", "x".repeat(201)))

// Returns the labels in order, without repeats.
pub fn tidy(take labels: List<Label>) -> List<Label> {
  labels.sort()
  labels.dedup()
  labels
}
