// Finds what's in round or square brackets, as a header's remarks and units are.

// Some text that's outside all brackets, and the pair that follows it, with all that they hold.
pub data Stretch { outside: Text, bracketed: Text }

// The last stretch has no pair. A bracket that has no partner is ordinary text.
pub fn split(text: Str) -> List<Stretch> {
  var stretches = List<Stretch>(), from = 0
  for pair in outermost_pairs(text) {
    stretches.push(Stretch {
      outside: text[from..pair.open],
      bracketed: text[pair.open..=pair.close],
    })

    from = pair.close + 1
  }

  stretches.push(Stretch { outside: text[from..], bracketed: "" })
  stretches
}

data Pair { open: Int, close: Int }

// A closing bracket of either shape closes the latest that's still open.
fn outermost_pairs(text: Str) -> List<Pair> {
  var pairs = List<Pair>(), still_open = List<Int>()
  for at, byte in text.bytes {
    if byte is '(' | '[' { still_open.push(at) }
    if byte is ')' | ']' and still_open.pop() is some(open) {
      while pairs.last() is some(inner) and inner.open > open { _ = pairs.pop() }
      pairs.push(Pair { open, close: at })
    }
  }

  pairs
}

// Returns what's in each pair of one shape that has no other brackets inside it.
pub fn innermost(text: Str) -> List<Text> {
  var found = List<Text>(), open: Int? = none
  for at, byte in text.bytes {
    if byte is '(' | '[' { open = at }
    if byte is ')' | ']' and open.take() is some(start) and (text[start] == '(') == (byte == ')') {
      found.push(text[start + 1..at])
    }
  }

  found
}

expect split("x (a [b]) y[c)) (z") == [
  Stretch { outside: "x ", bracketed: "(a [b])" },
  Stretch { outside: " y", bracketed: "[c)" },
  Stretch { outside: ") (z", bracketed: "" },
]

expect innermost("(a [b] (c) [d) e)") == ["b", "c"]
