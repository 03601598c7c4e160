import ./pages { paginate }
import ./prose { Sentences, without_spaces }

test "a sentence moves to the next slide whole" {
  body = "The water will be off on floors 3 and 4 while we replace a valve. It's off from 9 a.m. to noon on Tuesday, so please fill a jug before then."
  expect paginate(body) == [
    ["The water will be off on floors", "3 and 4 while we replace a", "valve."],
    ["It's off from 9 a.m. to noon on", "Tuesday, so please fill a jug", "before then."],
  ]
}

test "an abbreviation before a name doesn't end a sentence" {
  expect sentences_of("Call Mr. Diaz in Apt. B. He has the key.").map(words => words.size) == [6, 4]
}

test "finding sentences adds no space to a link, or to Chinese" {
  expect paginate("See a.example/?Floor=3") == [["See a.example/?Floor=3"]]
  expect paginate("停水。「注意！」谢谢") == [["停水。「注意！」谢谢"]]
}

test "a sentence isn't split because of a quotation, a time or the script that it's in" {
  (first, second) = each(
    (
      `The sign on the east elevator now says "Out of order until further notice."`,
      "Do not use the stairs by the loading dock while the crew is there.",
    ),
    (
      "We will be testing the alarms in the whole building next week, all day.",
      "Please leave by 9 a.m. Tuesday and stay out until the all clear.",
    ),
    (
      "El agua estará cortada en los pisos 3 y 4 mientras cambiamos una válvula.",
      "¡No beba el agua del grifo hasta el martes por la tarde!",
    ),
    (
      "سيتم قطع المياه في الطابقين الثالث والرابع أثناء استبدال الصمام يوم الثلاثاء.",
      "لا تشرب ماء الصنبور حتى مساء يوم الأربعاء القادم من فضلك.",
    ),
  )
  expect paginate("{first} {second}").map(lines => lines.join(" ")) == [first, second]
}

test "a sentence that fits on one slide is never split, however it's written" (drawn: Sentences) {
  written = List.filled_by(drawn.size, at => {
    (style, repeats) = drawn[at]
    "{style.opens}{at}{style.word.repeat(repeats)}{style.closes}"
  })

  pages = paginate(written.join("")).map(lines => without_spaces(lines.join("")))
  expect pages.join("") == without_spaces(written.join(""))
  for sentence in written {
    if paginate(sentence).size == 1 {
      expect pages.any(page => page.contains(without_spaces(sentence)))
    }
  }
}
