// Splits a file into lines as it's read. A line ends at a line feed, a carriage return or the pair,
// where the library's readers know only two of those. A byte-order mark at the start is dropped.

const line_ends = ascii_set("\r\n")

pub type Splitter {
  unfinished: List<u8> = [],
  is_first: Bool = true,
  is_after_return: Bool = false,
}

pub fn Splitter.new() -> Splitter { Splitter {} }

// A chunk may stop anywhere, even between the two halves of a pair.
pub fn Splitter.add<E>(edit self, chunk: [u8], handle: fn([u8]) fails E) {
  var rest = chunk
  while rest.find_in(line_ends) is some(end) {
    @unfinished.extend(rest[..end])
    is_end_of_pair = @is_after_return and @unfinished.is_empty() and rest[end] == '\n'
    if not is_end_of_pair { @end_line(handle) }
    @is_after_return = rest[end] == '\r'
    rest = rest[end + 1..]
  }

  @unfinished.extend(rest)
}

// The last line needs no ending.
pub fn Splitter.finish<E>(edit self, handle: fn([u8]) fails E) {
  if not @unfinished.is_empty() { @end_line(handle) }
}

fn Splitter.end_line<E>(edit self, handle: fn([u8]) fails E) {
  handle(
    if @is_first { @unfinished.strip_prefix("\u{feff}") else @unfinished } else { @unfinished }
  )
  @unfinished.clear()
  @is_first = false
}
