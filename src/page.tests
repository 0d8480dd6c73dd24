import ./bench { Line }

test "long text wraps under its label" {
  word = "x".repeat(40)
  expect lay_out([Paragraph { label: "1. ", text: "{word} {word}" }]) == "1. {word}\n   {word}\n"
}

test "wrapping keeps every word in order, and out of the labels' columns" (
  indent: u8,
  phrases: List<Line>,
) {
  text = phrases.join(" ")
  printed = lay_out([Paragraph { indent, label: "FAIL: ", text }])
  expect printed.words().list() == "FAIL: {text}".words().list()
  expect printed.lines()[1..].all(line => line.starts_with(" ".repeat(Int(indent) + 6)))
}
