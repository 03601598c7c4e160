// Where lines and slides break in Chinese and Japanese, and that other scripts don't break so.
import unicode { display_width }
import ../slides { Slide, split }
import ./pages { paginate }

test "a Chinese sentence moves to the next slide whole, though no space comes before it" {
  first =
    "因更换阀门，三楼和四楼将于本周二上午九点至中午十二点暂停供水，请各位住户提前做好储水准备。"
  second = "恢复供水后的二十四小时内，请不要直接饮用自来水。"
  expect paginate(first + second).map(lines => lines.join("")) == [first, second]
}

test "a Chinese sentence with spaces around its numbers fills its lines, and fits on one slide" {
  body = "1 月 12 日上午九点至下午五点因管道维修全楼停水，请拨打 555-0100 联系物业管理处值班人员领取饮用水。"
  lines: List<Text> = [
    "1 月 12 日上午九点至下午五点因管",
    "道维修全楼停水，请拨打 555-0100",
    "联系物业管理处值班人员领取饮用",
    "水。",
  ]
  expect split("停水", body) == [Slide { title: "停水", lines, seconds: 9 }]
}

test "a phone number in Chinese isn't cut" {
  lines: List<Text> = ["如有问题请拨打物业管理处的电话", "555-0100。"]
  expect split("停水", lines.join("")) == [Slide { title: "停水", lines, seconds: 5 }]
}

// Some parts of a Chinese or Japanese sentence, none of which a line may break inside.
table Part    | text: Str    | has_wide_edges: Bool {
  han         | "水"         | true
  hiragana    | "の"         | true
  katakana    | "エ"         | true
  half_width  | "ｴ"          | true
  opening     | "「"         | true
  phone       | "555-0100"   | false
  word        | "Wi-Fi"      | false
  price       | "1,250.50"   | false
  time        | "9：30"      | false
  wide_number | "０３－１２" | false
  wide_price  | "１，０００" | false
}

const closings: List<Str> = ["", "，", "、", "：", "」", "）", "”，", "！」、", " ；"]

type Closing = Int where 0 <= it <= 8
type Parts = List<(Part, Closing?, Bool)> where it.size <= 80

test "a line of Chinese takes as much as fits, and breaks only between its parts" (parts: Parts) {
  var body = "水", lines: List<Text> = ["水"], has_wide_edge = true
  for (part, closing, is_spaced) in parts + [(Part.han, none, false)] {
    space = if is_spaced or not (has_wide_edge or part.has_wide_edges) { " " } else { "" }
    piece = "{part.text}{closings[closing else 0]}"
    has_wide_edge = part.has_wide_edges and closing is none
    body.add("{space}{piece}")
    last = lines.size - 1
    if display_width("{lines[last]}{space}{piece}") <= 32 {
      lines[last].add("{space}{piece}")
    } else {
      lines.push(piece)
    }
  }

  expect paginate(body) == lines.chunks(4).map(page => copy page)
}

test "text without spaces is cut between whole characters" {
  expect paginate("水".repeat(17)) == [["水".repeat(16), "水"]]
  expect paginate("e\u{301}".repeat(33)) == [["e\u{301}".repeat(32), "e\u{301}"]]
}

test "a link that's wider than a line goes on from the Chinese before it" {
  expect paginate("请访问{"x".repeat(120)}。")
    == [["请访问{"x".repeat(26)}", "x".repeat(32), "x".repeat(32), "{"x".repeat(30)}。"]]
}

test "a closing mark begins a line only after a piece that leaves it no room, and adds no space" {
  expect paginate("{"x".repeat(30)}。」请看") == [["{"x".repeat(30)}。", "」请看"]]
  expect paginate("{"x".repeat(31)} 。") == [["x".repeat(31), "。"]]
  expect paginate("{"水".repeat(15)}。 」") == [["水".repeat(14), "水。」"]]
  expect paginate("{"水".repeat(16)}\u{200b}!") == [["水".repeat(15), "水\u{200b}!"]]
}

test "a line may end in an opening mark" {
  lines: List<Text> = ["{"水".repeat(15)}「", "注意」"]
  expect split("T", lines.join("")) == [Slide { title: "T", lines, seconds: 5 }]
}

test "a no-break space joins words in Chinese, whose sentences have no space between them" {
  expect paginate("{"水".repeat(11)}。请拨555\u{a0}0100。\u{a0}谢谢")
    == [["{"水".repeat(11)}。", "请拨555 0100。 谢谢"]]
}

test "a no-break space may break in a Chinese run that's wider than a line" {
  lines: List<Text> = ["{"水".repeat(14)}555", "0100"]
  expect split("T", lines.join("\u{a0}")) == [Slide { title: "T", lines, seconds: 5 }]
}

test "other scripts still break at their spaces alone" {
  expect paginate("{"a".repeat(28)} 단수입니다") == [["a".repeat(28), "단수입니다"]]
  expect paginate("{"a".repeat(28)} Wi-Fi") == [["a".repeat(28), "Wi-Fi"]]
  expect paginate("{"a".repeat(28)} bon !") == [["{"a".repeat(28)} bon", "!"]]
}
