// Small helpers for writing sentences.
import unicode/wrapping
import ./mice { Mouse }

const page_width = 79

pub const ordinals: List<Text> = ["first", "second", "third", "fourth"]

// Wraps a paragraph. Its first line begins with `lead`, and the rest are indented to match.
pub fn paragraph(text: Str, lead: Str = "") -> Text {
  rows = wrapping.at_spaces(text, F64(page_width - lead.size), word => F64(word.size))
  lead + rows.join("\n" + " ".repeat(lead.size))
}

// Writes "a", "a and b" or "a, b and c".
pub fn series(items: [Text], conjunction: Str = "and") -> Text {
  [_, _, ..] = items else return items.join("")
  last = items.size - 1
  "{items[..last].join(", ")} {conjunction} {items[last]}"
}

pub fn titles(mice: [Mouse]) -> List<Text> { mice.map(mouse => "{mouse.title}") }

expect series(["a"]) == "a"
expect series(["a", "b"], "or") == "a or b"
expect series(["a", "b", "c"]) == "a, b and c"
expect paragraph("mouse ".repeat(14), "  * ") == "  * {"mouse ".repeat(11)}mouse\n    mouse mouse"
