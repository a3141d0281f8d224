import tasks
import ./samples { block }

const sample =
  "\u{feff}7\r\n00:00:01,000 --> 01:02:03.004\r\n<i>Été  là</i>\r\nfin\u{a0}!\r\n \r\n\r\n"

test "a caption keeps its number, times, words and line ends" {
  words: List<Word> = [
    Word { text: "Été", caption: 7, ends_line: false },
    Word { text: "là", caption: 7, ends_line: true },
    Word { text: "fin\u{a0}!", caption: 7, ends_line: true },
  ]

  expect parse(sample) == [Caption { number: 7, start: 1000, end: 3_723_004, words }]
}

expect parse(sample.replace("\r\n", each("\n", "\r"))) == parse(sample)
expect parse("").is_empty()
expect parse("1\n00:00:01,000 --> 00:00:02,000\n<i></i>\n").is_empty()
expect parse_time("99:59:59,999") == 359_999_999 and parse_time("1:00:00,000") == 3_600_000

expect parse_time(
  each("100:00:00,000", "00:60:00,000", "00:00:60,000", "00:00:01,5", "00:-1:00,000", ":00:00,000")
) is none

test "each mistake is reported with its line" {
  first = "1\n00:00:01,000 --> 00:00:02,000\nHello\n"
  expect parse("{first}\nthere") fails InvalidLine { line: 5, problem: :no_number }
  expect parse("{first}\n2") fails InvalidLine { line: 6, problem: :no_times }
  expect parse("{first}a\x0cb") fails InvalidLine { line: 4, problem: :control_character }
  expect parse("{first}\n2\n00:00:03,000 --> 00:00:03,000\nx") fails InvalidLine {
    line: 6,
    problem: :no_duration,
  }

  expect parse("{first}\n2\n00:00:01,979 --> 00:00:03,000\nx") fails InvalidLine {
    line: 6,
    problem: :overlap,
  }

  expect parse("{first}\n2\n00:00:00,000 --> 00:00:00,500\nx") fails InvalidLine {
    line: 6,
    problem: :overlap,
  }

  expect parse("{first}2\n00:00:02,000 --> 00:00:03,000\nx") fails InvalidLine {
    line: 5,
    problem: :no_blank_line,
  }

  expect parse("{first}\n2\n00:00:02,000 --> 00:00:03,000\nx").size == 2
}

test "a caption that overlaps the next within one of the old writer's frames ends early" {
  first = "1\n00:00:01,000 --> 00:00:02,020\nHello\n"
  expect parse("{first}\n2\n00:00:01,980 --> 00:00:03,000\nx")
      .map(caption => (caption.start, caption.end))
    == [(1000, 1980), (1980, 3000)]
}

test "a caption isn't ended early if that leaves it no time" {
  expect parse(
    "1\n00:00:02,000 --> 00:00:02,001\nHello\n\n2\n00:00:02,000 --> 00:00:03,000\nx"
  ) fails InvalidLine { line: 6, problem: :overlap }
}

test "damaged captions are read or refused, with no panic or hang" (position: u16, new_byte: u8?) {
  var input = copy sample.bytes
  index = Int(position) % input.size
  if new_byte is some(byte) { input[index] = byte } else { input.truncate(index) }
  tasks.isolated(limits: tasks.Limits { cpu: :total(1s) }, () => {
    _ = parse(input.utf8_lossy()) catch InvalidLine(_) {}
  })
}

test "a missing blank line is noticed when the next caption's times are mistyped too" {
  times = each(
    "00:00:09,50 --> 00:00:12,000",
    "00:00:09 --> 00:00:12",
    "00:00:09,500 -> 00:00:12,000",
    "00:00:09,500 --> 00:00:12,000 X1:10 X2:20 Y1:1 Y2:3",
  )

  expect parse("1\n00:00:01,000 --> 00:00:09,000\nHello\n2\n{times}\nBye") fails InvalidLine {
    line: 5,
    problem: :no_blank_line,
  }
}

test "no slip of one key in a caption's times turns them into the words of the one above" {
  times = "00:00:09,500 --> 00:00:12,000"
  at = each(0..=times.size)
  typed = each("", "0", ":", ",", " ", "-", ">", "x", "–")
  slipped = times[..at] + typed + times[min(at + each(0, 1), times.size)..]
  expect parse("1\n00:00:01,000 --> 00:00:09,000\nHello\n2\n{slipped}\nBye") fails InvalidLine {
    line: 5,
    problem: :no_blank_line,
  }
}

// Lines are built from these, so that codes are often nested, left open or nearly right.
const scraps: List<Text> = ["<b>", "</B>", "<I>", "</i>", "<U>", "</u>", "<Font>", "</fONT>"]
  + ["<font ", "<FONT ", `{\`, ">", "}"]
  + ["</font ", "<font", "<i ", "<s>", "<İ>", `{`, "<", `\`, "i>", " ", "\t", "é"]

fn is_code(text: Str) -> Bool {
  upper = text.upper_ascii()
  ["B", "I", "U", "FONT"].any(name => upper == "<{name}>" or upper == "</{name}>")
    or (upper.starts_with("<FONT ") and upper.ends_with(">"))
    or (upper.starts_with(`{\`) and upper.ends_with("}"))
}

// Takes the shortest code off the front, or else keeps a character. Returns none if a code has its
// opening bracket twice.
fn projected(line: Str) -> Text? {
  if line.is_empty() { return "" }
  first = line.first_chars(1)
  for size in 1..=line.size {
    if line.slice(0, size) is some(front) and is_code(front) {
      return if front.count(first) == 1 { projected(line[size..]) } else { none }
    }
  }

  first + (try projected(line[first.size..]))
}

fn expect_only_codes_dropped(lines: [Text]) {
  subrip = block(1, 0, 1000, lines.join("\n"))
  if lines.find_where(line => projected(line) is none) is some(index) {
    expect parse(subrip) fails InvalidLine { line: index + 3, problem: :mistyped_code }
    return
  }

  words = parse(subrip).flat_map(caption => caption.words)
  plain_lines = lines.filter_map(line => projected(line))
  expect words.map(word => word.text + if word.ends_line { "\n" } else { " " }).join("")
    == plain_lines.map(line => line.words().list().join(" ") + "\n").join("")
}

test "any three scraps lose their codes, and nothing else" {
  for first in scraps {
    for second in scraps {
      for third in scraps { expect_only_codes_dropped(["{first}{second}{third}x"]) }
    }
  }
}

// The model is slow on a long line. Each number picks a scrap.
type Picks = List<u8> where it.size <= 16
type FewLines = List<Picks> where it.size <= 4

test "any caption loses the codes on each of its lines, and nothing else" (lines: FewLines) {
  expect_only_codes_dropped(
    lines.map(picks => "x" + picks.map(pick => scraps[Int(pick) % scraps.size]).join(""))
  )
}

table Code | text: Str {
  italics  | "<i>"
  font     | `<font color="red">`
  capitals | "<FONT size=2>"
  font_end | "</font>"
  position | `{\an8}`
  slant    | `{\i1}`
}

// What was typed for a code's last character, if that's wrong.
table Slip | text: Str {
  nothing  | ""
  bracket  | ")"
  opening  | "<"
  brace    | `{`
}

data TypedCode { code: Code, slip: Slip?, ends_line: Bool }

test "however codes are mistyped, every word between them is kept, or the file is refused" (
  codes: List<TypedCode>,
) {
  var text = ""
  for at, typed in codes {
    code = typed.code.text
    text.add(if typed.slip is some(slip) { code[..code.size - 1] + slip.text } else { code })
    text.add(" word{at}" + if typed.ends_line { "\n" } else { " " })
  }

  parsed = parse(block(1, 0, 1000, text)) catch InvalidLine(_) {
    expect codes.any(typed => typed.slip is not none)
    return
  }

  shown = parsed.flat_map(caption => caption.words).map(word => word.text)
  for at in 0..codes.size { expect shown.has("word{at}") }
}
