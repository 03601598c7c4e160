// Reading times, and what holds of any text. Each subject's tests are in text/.
import ./text/prose { Length, check_slides }

test "a short notice is one slide, of at least five seconds" {
  expect split(" Bins ", "Out  tonight.")
    == [Slide { title: "Bins", lines: ["Out tonight."], seconds: 5 }]
}

test "reading time counts the title, and rounds up" {
  expect split("t".repeat(30), "a".repeat(30))[0].seconds == 6
  expect split("t".repeat(31), "a".repeat(30))[0].seconds == 7
  expect split("t".repeat(40), "a".repeat(128))[0].seconds == 14
}

type Fragment = word(Length) | wide(Length) | stop | line_break | emoji | unseen | wide_stop

test "slides hold all of the text, in order, and fit the screen" (pieces: List<Fragment>) {
  var text = "A"
  for at, piece in pieces {
    text.add(match piece {
      :word(length) => " W{at}{"x".repeat(length)}"
      :wide(length) => "水".repeat(length)
      :stop => "."
      :line_break => "\n"
      :emoji => "👩‍🔧"
      :wide_stop => "。\u{200b}"
      :unseen => " \u{200b} "
    })
  }

  check_slides("Title", text.first_bytes(2_000))
}

test "any title and body that are accepted can be split" (title: VisibleTitle, body: VisibleBody) {
  check_slides(title, body)
}
