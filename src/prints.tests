import ./samples { print_json }

// The reels are written out, since their form is what's tested here.
fn report_with(reels: Text) -> Text { print_json([reels], "25", "24000/1001") }

test "missing footage is counted from the start of its own reel" {
  print = parse(report_with(`{"frames": 10}, {"frames": 9, "missing": [{"from": 2, "frames": 3}]}`))
  expect print.timebase.projection == Rate { frames: 24_000, seconds: 1001 }
  expect print.reels[0].surviving == [Span { start: 0, end: 10_000 }]
  expect print.reels[1].surviving
    == [Span { start: 10_000, end: 12_000 }, Span { start: 15_000, end: 19_000 }]
  expect print.end == 19_000
}

test "a whole rate may be in quotes, and a reel may list no losses" {
  plain = report_with(`{"frames": 9}`)
  expect parse(plain.replace("25", `"25"`)) == parse(plain)
  expect parse(report_with(`{"frames": 9, "missing": []}`)) == parse(plain)
}

test "a report that can't be right is refused" {
  one_reel = report_with(`{"frames": 1}`)
  report = each(
    report_with(""),
    report_with(`{"frames": 0}`),
    report_with(`{"frames": 9, "missing": [{"from": 7, "frames": 3}]}`),
    report_with(`{"frames": 9, "missing": [{"from": -1, "frames": 3}]}`),
    report_with(`{"frames": 9, "mising": []}`),
    one_reel.replace("25", "0"),
    one_reel.replace(`"T"`, `"T\r\nEND 0000"`),
  )

  expect parse(report) fails json.Error { .. }
}

expect parse(report_with(`{"frames": 1000000000}, {"frames": 1}`)) fails TooLong {}
