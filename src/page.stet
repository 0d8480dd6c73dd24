// Lays paragraphs out on the printed page.
import unicode
import unicode/wrapping

const page_width = 78

pub data Paragraph { indent: Size = 0, label: Text = "", text: Text }

// The column at which each line of the text begins.
pub fn Paragraph.margin(self) -> Size { @indent + @label.size }

// Puts a note under the paragraph, unless the note is blank.
pub fn Paragraph.with_note(self, label: Str, text: Str) -> List<Paragraph> {
  if text.is_blank() { [self] } else { [self, Paragraph { indent: @margin(), label, text }] }
}

fn Paragraph.wrapped(self) -> Text {
  width = F64(page_width - @margin())
  lines = wrapping.at_spaces(@text, width, word => F64(unicode.display_width(word)))
  "{" ".repeat(@indent)}{@label}{lines.join("\n" + " ".repeat(@margin()))}\n"
}

pub fn lay_out(paragraphs: [Paragraph]) -> Text {
  paragraphs.map(paragraph => paragraph.wrapped()).join("")
}
