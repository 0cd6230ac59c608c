table Scrap       | text: Str {
  letter          | "a"
  line_feed       | "\n"
  carriage_return | "\r"
  order_mark      | "\u{feff}"
}

test "the lines are the same, wherever the chunks stop" (scraps: List<Scrap>) {
  text = "a{scraps.map(scrap => scrap.text).join("")}"
  file = each("", "\u{feff}") + text
  var splitter = Splitter.new(), found = List<List<u8>>()
  for chunk in file.bytes.chunks(each(1, 2, 3, 1_000)) {
    splitter.add(chunk, line => found.push(line))
  }

  splitter.finish(line => found.push(line))
  expect found
    == text.replace("\r\n", "\n").replace("\r", "\n").lines().map(line => copy line.bytes)
}
