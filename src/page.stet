// Lays out what's printed in answer to one line from the player.
import unicode/wrapping

const width = 76

pub type Page { pub readonly lines: List<Text> = [] }

pub fn Page.new() -> Page { Page {} }

// Each line of `text` becomes a paragraph, with a blank line above it.
pub fn Page.prose(edit self, text: Str) {
  for paragraph in text.lines() {
    @gap()
    @item("", paragraph)
  }
}

pub fn Page.gap(edit self) { @lines.push("") }

// Adds text that wraps to the right of its label.
pub fn Page.item(edit self, label: Str, text: Str) {
  for at, row in wrapping.at_spaces(text, F64(width - label.size), word => F64(word.size)) {
    margin: Text = if at == 0 { label } else { " ".repeat(label.size) }
    @lines.push(margin + row)
  }
}

test "long text hangs beside its label" {
  var page = Page {}
  page.item(" 1. ", "boat ".repeat(15))
  expect page.lines == [" 1. " + "boat ".repeat(13) + "boat", "    boat"]
}
