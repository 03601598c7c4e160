import ./pages { paginate }
import ./prose { check_slides }
import ./sentences { sentences_of }

test "a no-break space keeps two words on one line, and is shown as a plain space" {
  space = each("\u{a0}", "\u{202f}", "\u{a0}\u{a0}", "\u{a0}\u{200f}\u{a0}")
  expect paginate("Please call the front desk 555{space}0100 today.")
    == [["Please call the front desk", "555 0100 today."]]
}

test "a no-break space joins nothing if there's a plain space beside it" {
  space = each("\u{a0} ", " \u{a0}")
  expect paginate("Please call the front desk 555{space}0100")
    == [["Please call the front desk 555", "0100"]]
}

test "joined words that are wider than a line break at their spaces" {
  expect paginate("Call {"a".repeat(15)}\u{a0}{"b".repeat(16)}")
    == [["Call", "{"a".repeat(15)} {"b".repeat(16)}"]]
  expect paginate("Call {"a".repeat(16)}\u{a0}{"b".repeat(16)}")
    == [["Call {"a".repeat(16)}", "b".repeat(16)]]
}

test "an abbreviation doesn't end a sentence when it's joined to the word before it" {
  expect sentences_of("Ask\u{a0}Dr. Diaz by 9\u{a0}a.m. Tuesday. He\u{a0}knows.").size == 2
}

type WordLength = Int where 0 <= it <= 12
data Phrase { words: List<(WordLength, Bool)> where 1 <= it.size <= 4, is_narrow: Bool }
type Phrases = List<Phrase> where 1 <= it.size <= 20

test "words that are joined share a line if they fit one, and otherwise break like any others" (
  phrases: Phrases,
) {
  var pasted = List<Text>(), only_fitting = List<Text>(), fitting = List<Text>()
  for at, Phrase { words, is_narrow } in phrases {
    plain = words
      .map(((length, has_stop)) => "W{at}{"x".repeat(length)}{if has_stop { "." } else { "" }}")
      .join(" ")
    joined = plain.replace(" ", if is_narrow { "\u{202f}" } else { "\u{a0}" })
    pasted.push(joined)
    only_fitting.push(if plain.size <= 32 { joined } else { plain })
    if plain.size <= 32 { fitting.push(plain) }
  }

  check_slides("Title", pasted.join(" "))
  pages = paginate(pasted.join(" "))
  expect pages == paginate(only_fitting.join(" "))
  expect pages.all(lines => lines.all(line => line.bytes.is_ascii()))
  expect fitting.all(phrase => pages.any(lines => lines.any(line => line.contains(phrase))))
}
