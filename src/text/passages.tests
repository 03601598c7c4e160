import ../slides { Slide, split }
import ./pages { paginate }
import ./prose { Length, Repeats, Style, without_spaces }

test "a line break is kept, and a blank line isn't" {
  expect paginate("Mon: paper\r\n\r\nTue: glass") == [["Mon: paper", "Tue: glass"]]
}

test "a numbered step moves to the next slide with its number" {
  (one, two, three) = each(("1.", "2.", "3."), ("A.", "B.", "C."))
  steps = [
    "If you smell gas:",
    "{one} Open the windows.",
    "{two} Leave the flat.",
    "{three} Do not light the stove until the engineer has visited.",
  ]
  shown = split("Gas", steps.join("\n"))
  expect shown.map(slide => slide.seconds) == [6, 6] and shown[0].lines == steps[..3]
  expect shown[1].lines == ["{three} Do not light the stove until", "the engineer has visited."]
}

test "a number that has a line to itself moves to the next slide with the line after it" {
  expect split("T", "One\nTwo\nThree\n4.\nLeave the flat.") == [
    Slide { title: "T", lines: ["One", "Two", "Three"], seconds: 5 },
    Slide { title: "T", lines: ["4.", "Leave the flat."], seconds: 5 },
  ]
}

table Number  | text: Str {
  digit       | "3."
  digits      | "120."
  capital     | "B."
  small       | "b."
  accented    | "E\u{301}."
  arabic      | "٣."
  indented    | "\t 3."
  marked      | "\u{200f}3.\u{200f}"
  bracketed   | "3.)"
  ideographic | "3。"
}

table Spacing | text: Str {
  space       | " "
  tab         | "\t"
  no_break    | "\u{a0}"
  line_break  | "\n"
}

data Step { number: Number, spacing: Spacing, style: Style, repeats: Repeats, link: Length? }
type Steps = List<Step> where it.size <= 6

test "a step's number is on the slide where the step begins, and a step that fits isn't split" (
  steps: Steps,
) {
  var body = "Steps:\n", written = List<Text>(), openings = List<Text>()
  for at, Step { number, spacing, style, repeats, link } in steps {
    opening = "{number.text}{spacing.text}{if link is some(length) { "W{at}{"x".repeat(length)} " } else { "" }}"
    step = "{opening}{style.opens}{at}{style.word.repeat(repeats)}{style.closes}"
    body.add("{step}\n")
    written.push(step)
    openings.push(without_spaces(step).first_bytes(without_spaces(number.text).size + 4))
  }

  pages = paginate(body).map(lines => without_spaces(lines.join("")))
  expect pages.join("") == without_spaces(body)
  for at, step in written {
    whole = if paginate(step).size == 1 { without_spaces(step) } else { openings[at] }
    expect pages.any(page => page.contains(whole))
  }
}

test "a number or a letter that doesn't begin a line may still end a sentence" {
  text =
    each("Go to floor 3. Wait there.", "Hi. 3. Wait.", "12 W. Elm St.", "No. Wait.", "A... Wait.")
  expect passages_of(text).size == 2
}
