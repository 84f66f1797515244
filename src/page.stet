// Lays out a reply as whole lines that fit a terminal.
import unicode/wrapping

pub const width = 78

pub type Page { pub readonly lines: List<Text> = [] }

pub fn Page.new() -> Page { Page {} }

// Starts a paragraph. Line breaks in the text count as spaces.
pub fn Page.say(edit self, text: Str) {
  @gap()
  @item("", text)
}

// Adds text after a label, with its later lines indented to match.
pub fn Page.item(edit self, label: Str, text: Str) {
  rows =
    wrapping.at_spaces(text.replace("\n", " "), F64(width - label.size), word => F64(word.size))
  for index, row in rows {
    @lines.push(if index == 0 { "{label}{row}" } else { " ".repeat(label.size) + row })
  }
}

pub fn Page.gap(edit self) { @lines.push("") }

pub fn Page.text(self) -> Text { @lines.join("\n") }

// Joins names as a sentence would: "a", "a and b" or "a, b and c".
pub fn listed(names: [Text]) -> Text {
  match names {
    [_, .., last] => "{names[..names.size - 1].join(", ")} and {last}"
    else => names.join("")
  }
}

expect listed(["a"]) == "a"
expect listed(["a", "b", "c"]) == "a, b and c"

test "a long item wraps under its own first word" {
  var page = Page.new()
  page.item("1. ", "fog\n".repeat(20))
  expect page.lines == ["1." + " fog".repeat(19), "   fog"]
}
