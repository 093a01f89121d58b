// The words that the rest of the program is written in.
import json { Json }
import unicode

// People move from the source company into the target company.
pub type Company = source | target
pub Company is Json

// A person's id, or the name of a group, a resource or a wave. It's compared exactly.
pub type Label = Text
  where is_label(it), "must be 1 to 200 bytes of printable text, with no space at either end"

fn is_label(text: Str) -> Bool {
  1 <= text.size <= 200
    and text == text.trim()
    and text != "."
    and text != ".."
    and not text.chars.any(char => char.is_unsafe_to_print())
}

expect is_label("R&D / Zürich")
expect not is_label(each("", " hr", "..", "a\nb", "x".repeat(201)))

// Returns the labels in order, without repeats.
pub fn tidy(take labels: List<Label>) -> List<Label> {
  claim every label: Label { result.has(label) == (old labels).has(label) }

  labels.sort()
  labels.dedup()
  labels
}

pub const max_username_bytes = 200

// A username as someone typed it. A few letters take more bytes in lower case.
pub type Username = Text
  where is_label(it)
      and not it.chars.any(char => is_hard_to_see(char))
      and folded(it).size <= max_username_bytes,
    "must be 1 to 200 bytes of printable text, even in lower case, with nothing blank or invisible"

// With one of these, a name could pass for someone else's.
fn is_hard_to_see(char: Char) -> Bool {
  char.is_space()
    or unicode.is_default_ignorable(char)
    or unicode.category(char) is :format
    or char is '\u{2800}' | '\u{1d159}'  // The blank braille pattern, and the null notehead.
}

// The one spelling in which a username is stored and compared, so that JSmith clashes with jsmith.
pub fn folded(username: Str) -> Text { unicode.name_key(username) }

// It's written as "source:wiki", since both companies may have a wiki.
pub data Resource { company: Company, name: Label }

pub Resource is Shown, FromText {
  misfit = "must be source:NAME or target:NAME"
  fn text(self) -> Text { "{@company.name}:{@name}" }

  fn read(text: Str) -> Resource? {
    (company, name) = text.cut(':')
    Resource { company: try Company.from_name(company), name: try Label.of(try name) }
  }
}

pub fn in_order(resources: Set<Resource>) -> List<Resource> {
  claim every resource: Resource { result.has(resource) == resources.has(resource) }

  resources.keys().sorted_by(resource => (resource.company.name, resource.name[..]))
}

test "a resource reads back as it's written" (resource: Resource) {
  expect json.decode<Resource>(json.encode(resource)) == resource
}

test "a stored username is found by its own spelling" (typed: Username) {
  expect folded(folded(typed)) == folded(typed)
}

test "no invisible character makes a name into another one" {
  ranges = unicode.property_ranges("Default_Ignorable_Code_Point") else panic("it's a property")
  for range in ranges.chunks(2) {
    for code in range[0]..=range[1] {
      typed = "j{Char.of(u32(code)) else panic("it's a character")}o"
      expect Username.of(typed) is none or folded(typed) == "jo"
    }
  }
}

test "a username may have any character but those that README.md lists" {
  // The range is the private-use characters that stand for bytes which aren't UTF-8.
  var refused = Set.of([0x2800, 0x1d159])
  for code in 0x10fe80..=0x10feff { refused.add(code) }
  for property in ["Cc", "Cf", "White_Space", "Default_Ignorable_Code_Point"] {
    ranges = unicode.property_ranges(property) else panic("it's a property")
    for range in ranges.chunks(2) {
      for code in range[0]..=range[1] { refused.add(code) }
    }
  }

  var wrong = List<Text>()
  for code in 0..=0x10ffff {
    char = Char.of(u32(code)) else continue
    if (Username.of("j{char}o") is none) != refused.has(code) { wrong.push(code.hex(4)) }
  }

  expect wrong == []
}

expect Username.of(each("José", "Jose\u{301}", "o'neil", "山田", "प्रिया")) is not none
