// These tests run the real main on a simulated machine. The helpers come first, and then the tests,
// under a heading for each subject.
import glue
import server/scenarios {
  CommandResult, check_all_or_nothing, check_concurrent, read_file, run_command, write_file,
}
import ./cue_file { CueFile }
import ./old_reader { OldReader }
import ./samples { block, print_json, reel_json }

// ## Helpers

const example_captions: [u8] = embed "../example/harbour.srt"
const example_print: [u8] = embed "../example/print.json"

// These are parts of captions that need two cues.
const after_no = "We should have asked the harbour master about the tides before it went silent."
const question = "Nobody has seen them since the storm, have they?"
const regret = "We should have asked the harbour master about the tides."

// No cue is slow enough for this, so the report lists them all.
const every_cue = "--reading-speed 1"

// The README suggests these.
const good_start = "--hold 24 --lead 6"

// The machine starts with the example's captions in c.srt, and its print in p.json.
fn with_tool(scene: fn()) {
  scenarios.run(
    main,
    autostart: false,
    files: [("c.srt", example_captions), ("p.json", example_print)],
    scene,
  )
}

fn ten_second_reels(count: Size) -> List<Text> { List.filled(count, reel_json(240)) }

// Runs the command, and returns the report that it printed and saved.
fn report_on(
  subrip: Str,
  reels: [Text] = ten_second_reels(1),
  options: Str = "",
  caption_fps: Str = "24",
  projection_fps: Str = "24",
) -> Text {
  write_file("c.srt", subrip)
  write_file("p.json", print_json(reels, caption_fps, projection_fps))
  result = run_command("{options} c.srt p.json out")
  expect result == CommandResult { stdout: result.stdout }
  expect read_file("out/report.txt") == result.stdout
  result.stdout
}

// Returns the cues that were saved for the first reel, without their checksums.
fn first_reels_cues() -> List<Text> {
  file = read_file("out/reel-01.cue") else panic("nothing was saved")
  file.lines().filter(line => line.starts_with("CUE ")).map(line => copy line.cut_last('*').0)
}

fn expect_refusal(arguments: Str, exit_code: u8, message: Str) {
  expect run_command(arguments) == CommandResult { exit_code, stderr: "cuewriter: {message}\n" }
  expect read_file("out/reel-01.cue") is none
}

fn cue_file_of(records: Str) -> Text { records.replace("\n", "\r\n") + "\r\n" }

type RefusingReader {}

RefusingReader is OldReader {
  fn read_reel(self, _contents: [u8]) -> CueFile fails glue.LibraryError {
    fail glue.LibraryError { message: "bad checksum" }
  }
}

// Films are generated from these. Each reel is ten seconds when it's complete.
table ReelKind   | from: Int | lost: Int | has_footage: Bool {
  whole          | 0         | 0         | true
  half_lost      | 0         | 120       | true
  one_frame_left | 1         | 239       | true
  all_lost       | 0         | 240       | false
}

fn ReelKind.json(self) -> Text {
  if self == :whole { reel_json(240) } else { reel_json(240, [(@from, @lost)]) }
}

table Placing  | start: Int | end: Int {
  early        | 0          | 3000
  in_lost_half | 1000       | 4000
  to_next_reel | 9000       | 14_000
}

data ReelDraft { kind: ReelKind, caption: Placing? }
type ReelDrafts = List<ReelDraft> where 1 <= it.size <= 6

// ## The example and the options

test "the example is retimed, split, divided and reported" with scenarios {
  expected_report = """
    missing: caption 3: Light the lamp.
    shortened: caption 4: - Did you hear that? - Only the wind.
    too brief: caption 4, reel 1, frame 1800, has 30 of the 53 frames it needs: - Did you hear that? - Only the wind.

    """

  with_tool(() => {
    expect run_command("c.srt p.json out") == CommandResult { stdout: expected_report }
    expect read_file("out/report.txt") == expected_report
    expect read_file("out/reel-01.cue") == cue_file_of("""
      FESTCUE 1
      TITLE The Harbour
      REEL 01 OF 02
      FRAMES 017880
      CUE 000120 000194 The boats are late.*34
      CUE 000240 000387 Nobody has seen them since the storm,|and the radio has been silent all day.*F2
      CUE 000388 000479 We should have asked|Dr. Aalto about the tides.*6F
      CUE 001800 001829 - Did you hear that?|- Only the wind.*11
      CUE 017820 017879 Come inside now,*6F
      END 0005
      """)
    expect read_file("out/reel-02.cue") == cue_file_of("""
      FESTCUE 1
      TITLE The Harbour
      REEL 02 OF 02
      FRAMES 014400
      CUE 000000 000059 the rain is getting worse.*22
      CUE 013500 013589 There! A sail!*04
      END 0002
      """)
  })
}

test "the screen's width and the reading speed can be chosen" with scenarios {
  with_tool(() => {
    expect not run_command("c.srt p.json out --columns 70 --reading-speed 30").stdout
      .contains("brief")
    expect read_file("out/reel-01.cue") is some(file) and file.contains("CUE 000240 000479 ")
  })
}

test "--gap, --hold and --lead each take a whole number from 0 to its limit" with scenarios {
  touching = block(1, 1000, 2000, "Only me.") + block(2, 2000, 3000, "Come inside.")
  brief = block(1, 1000, 1500, "Only me.")
  (option, limit, subrip, effect): (Str, Int, Str, Str) = each(
    ("gap", 24, touching, "has 6 of the 20 frames"),
    ("hold", 240, brief, "lengthened: "),
    ("lead", 240, brief, "lengthened: "),
  )

  with_tool(() => {
    write_file("c.srt", subrip)
    for bad in ["{limit + 1}", "-1", "1.5", "1e1", "0x10", "two", "six", "", "9".repeat(20)] {
      result = run_command("--{option}={bad} c.srt p.json out")
      expect result.exit_code == 2 and result.stdout == "" and result.stderr.contains(option)
      expect read_file("out/report.txt") is none
    }

    expect run_command("--{option} {limit} c.srt p.json most").stdout.contains(effect)
    expect run_command("--{option} 0 c.srt p.json least") == run_command("c.srt p.json out")
    expect read_file("least/reel-01.cue") == read_file("out/reel-01.cue")
  })
}

// ## Rates

test "times follow both rates, and the footage that's missing from their reel" with scenarios {
  with_tool(() => {
    subrip = block(1, 10_010, 12_012, "Only me.") + block(2, 25_025, 27_027, "Come inside.")
    reels = [reel_json(480), reel_json(480, [(24, 48)])]
    expect report_on(subrip, reels, every_cue, "24000/1001", "18") == """
      too brief: caption 1, reel 1, frame 320, has 64 of the 192 frames it needs: Only me.
      too brief: caption 2, reel 2, frame 96, has 64 of the 288 frames it needs: Come inside.

      """
  })
}

test "a slow projector doesn't widen an overlap that lay within a frame" with scenarios {
  with_tool(() => {
    subrip = block(1, 1000, 2020, "Yes.") + block(2, 1980, 3000, "No.")
    expect report_on(subrip, options: every_cue, projection_fps: "12") == """
      too brief: caption 1, reel 1, frame 48, has 47 of the 96 frames it needs: Yes.
      too brief: caption 2, reel 1, frame 95, has 49 of the 72 frames it needs: No.

      """
  })
}

// ## Bad input

test "bad input is refused, and nothing is saved" with scenarios {
  with_tool(() => {
    expect_refusal("x p.json out", 2, "x: no such file or folder")
    expect_refusal("p.json c.srt out", 2, "p.json: line 1: expected a caption's number")

    write_file("late.srt", "8\n02:00:00,000 --> 02:00:01,000\nEnd")
    expect_refusal("late.srt p.json out", 2, "caption 8 starts after the last reel ends")

    write_file("p.json", example_print.replace("1500,", "14990,"))
    expect_refusal("c.srt p.json out", 2, `p.json: "reels[0]": has missing footage past its end`)
  })
}

test "an overlap is refused, and so is a caption or a loss just past the end" with scenarios {
  with_tool(() => {
    write_file("p.json", print_json([reel_json(240)]))
    write_file("c.srt", block(1, 1000, 2000, "Yes.") + block(2, 1900, 3000, "No."))
    problem = "the caption starts before the one above it has ended"
    expect_refusal("c.srt p.json out", 2, "c.srt: line 6: {problem}")

    write_file("c.srt", block(1, 1000, 3000, "Only me.") + block(2, 10_000, 12_000, "Too late."))
    expect_refusal("c.srt p.json out", 2, "caption 2 starts after the last reel ends")

    write_file("c.srt", block(1, 1000, 3000, "Only me."))
    write_file("p.json", print_json([reel_json(240, [(200, 41)])]))
    expect_refusal("c.srt p.json out", 2, `p.json: "reels[0]": has missing footage past its end`)
  })
}

test "a code that lacks its last character is refused, and doesn't take words with it"
    with scenarios {
  with_tool(() => {
    problem = "a formatting code lacks its > or }"
    font = `<font color="red"Do not open the door.</font>`
    write_file("c.srt", block(1, 1000, 4000, "Who is there?") + block(2, 5000, 9000, font))
    expect_refusal("c.srt p.json out", 2, "c.srt: line 7: {problem}")

    write_file("c.srt", block(1, 1000, 9000, "Wait.\n" + `{\an8)Do not open {\i1}that{\i0} door.`))
    expect_refusal("c.srt p.json out", 2, "c.srt: line 4: {problem}")
  })
}

// ## Formatting codes

test "formatting codes aren't projected, and don't hide a speaker's dash" with scenarios {
  with_tool(() => {
    text = `{\an8}<font color="#ffff00">- Who is there?</font>` + "\n<I>- Only me.</I>"
    expect report_on(block(1, 1000, 2000, text))
      == "too brief: caption 1, reel 1, frame 24, has 24 of the 37 frames it needs: - Who is there? - Only me.\n"
    expect first_reels_cues() == ["CUE 000024 000047 - Who is there?|- Only me."]
  })
}

test "a caption with nothing but codes is skipped, and what only resembles one is shown"
    with scenarios {
  with_tool(() => {
    text = `<fontaine> {sic} 2 < 3 {\an8`
    subrip =
      block(1, 0, 500, `{\pos(10,20)}<FONT face="Arial"></FONT>`) + block(2, 1000, 2000, text)
    expect report_on(subrip)
      == "too brief: caption 2, reel 1, frame 24, has 24 of the 40 frames it needs: {text}\n"
  })
}

test "a bracket after a code is text, and so is a code that's never closed" with scenarios {
  with_tool(() => {
    unclosed = `{\i1 {no <font a <b`
    text = `<font color="red">Is 3 < 4?</font> {\an8}{Yes.}` + "\n{unclosed}"
    expect report_on(block(1, 1000, 9000, text), options: every_cue)
      == "too brief: caption 1, reel 1, frame 24, has 192 of the 864 frames it needs: Is 3 < 4? \{Yes.} {unclosed}\n"
  })
}

// ## Missing footage and joined cues

test "a caption whose frames are all missing is left out, though its times were rounded"
    with scenarios {
  with_tool(() => {
    // Frame 200 begins at 8,333.3 ms.
    subrip = block(1, 1000, 8333, "Who did it?") + block(2, 8333, 10_000, "He did.")
    expect report_on(subrip, [reel_json(240, [(200, 40)]), reel_json(240)])
      == "missing: caption 2: He did.\nno cues: reel 2\n"
    expect read_file("out/reel-01.cue") is some(file)
      and file.contains("CUE 000024 000199 Who did it?*")
  })
}

test "an answer that keeps only a sliver of its footage isn't shown under its question"
    with scenarios {
  with_tool(() => {
    subrip = block(1, 5000, 9990, "Who did it?")
      + block(2, 9990, 12_000, "It was the butler.")
      + block(3, 15_000, 18_000, "I knew it.")
    reels = [reel_json(240), reel_json(240, [(0, 100)])]
    expect report_on(subrip, reels) == "missing: caption 2: It was the butler.\n"
    expect first_reels_cues() == ["CUE 000120 000239 Who did it?"]
  })
}

test "a caption is shown if it keeps one frame, or is briefer and has lost nothing" with scenarios {
  with_tool(() => {
    subrip = block(1, 1000, 5000, "Nearly gone.")
      + block(2, 5000, 8000, "Next one here.")
      + block(3, 8480, 8520, "Oh!")
      + block(4, 8520, 9900, "What?")
    expect report_on(subrip, [reel_json(240, [(25, 95)])]) == """
      shortened: caption 1: Nearly gone.
      too brief: caption 1, reel 1, frame 24, has 1 of the 20 frames it needs: Nearly gone.
      joined: caption 3+4, reel 1, frame 109: Oh! What?

      """
  })
}

test "a caption that's too brief to have a frame of its own is reported" with scenarios {
  with_tool(() => {
    subrip = block(1, 980, 1020, "Look.")
      + block(2, 1020, 4000, "Where?")
      + block(3, 5000, 9990, "Who did it?")
      + block(3, 9990, 10_000, "He did.")
    expect report_on(subrip, ten_second_reels(2)) == """
      joined: caption 1+2, reel 1, frame 24: Look. Where?
      joined: caption 3, reel 1, frame 120: Who did it? He did.
      no cues: reel 2

      """
  })
}

// ## Breaks

test "a break moves so that a short sentence isn't a flash" with scenarios {
  with_tool(() => {
    expect report_on(block(1, 1000, 8000, "No. {after_no}")) == ""
    expect first_reels_cues().size == 2
  })
}

test "a break stays where it reads best if no split gives each part 20 frames" with scenarios {
  with_tool(() => {
    expect report_on(block(1, 1000, 2500, "No. {after_no}")) == """
      too brief: caption 1, reel 1, frame 24, has 2 of the 20 frames it needs: No.
      too brief: caption 1, reel 1, frame 26, has 34 of the 111 frames it needs: {after_no}

      """
  })
}

test "speech that's cut off doesn't run into the reply" with scenarios {
  with_tool(() => {
    cut_off = "I was only trying to tell you about –"
    reply = "Nobody asked you what you were trying to do that night."
    expect report_on(block(1, 1000, 9000, "{cut_off}\n{reply}"), options: every_cue) == """
      too brief: caption 1, reel 1, frame 24, has 78 of the 888 frames it needs: {cut_off}
      too brief: caption 1, reel 1, frame 102, has 114 of the 1320 frames it needs: {reply}

      """
  })
}

test "a French quotation ends its sentence" with scenarios {
  with_tool(() => {
    quotation = "« Je ne reviendrai jamais ici. »"
    rest = "Puis il est parti avec son frère vers le village sans nous dire au revoir."
    expect report_on(block(1, 1000, 9000, "{quotation} {rest}"), options: every_cue) == """
      too brief: caption 1, reel 1, frame 24, has 59 of the 768 frames it needs: {quotation}
      too brief: caption 1, reel 1, frame 83, has 133 of the 1776 frames it needs: {rest}

      """
  })
}

test "Armenian, Amharic and Urdu captions are split between their sentences" with scenarios {
  sentences: List<Text> = [
    "Ես երեկ նրան տեսա շուկայում։",
    "Դրանից հետո նա եղբոր հետ գնաց գյուղ և այլևս չվերադարձավ տուն։",
    "ትናንት ገበያ ውስጥ አይቼው ነበር።",
    "ከዚያ በኋላ ከወንድሙ ጋር ወደ መንደሩ ሄደ እና እንደገና ወደ ቤት አልተመለሰም እኛም እስካሁን እየጠበቅነው ነው።",
    "میں نے اسے کل بازار میں دیکھا تھا۔",
    "اس کے بعد وہ اپنے بھائی کے ساتھ گاؤں چلا گیا اور پھر واپس نہیں آیا۔",
  ]

  subrip = block(1, 1000, 9000, sentences[0..2].join(" "))
    + block(2, 11_000, 19_000, sentences[2..4].join(" "))
    + block(3, 21_000, 29_000, sentences[4..6].join(" "))
  with_tool(() => {
    expect report_on(subrip, [reel_json(720)], every_cue) == """
      too brief: caption 1, reel 1, frame 24, has 61 of the 672 frames it needs: {sentences[0]}
      too brief: caption 1, reel 1, frame 85, has 131 of the 1464 frames it needs: {sentences[1]}
      too brief: caption 2, reel 1, frame 264, has 46 of the 528 frames it needs: {sentences[2]}
      too brief: caption 2, reel 1, frame 310, has 146 of the 1728 frames it needs: {sentences[3]}
      too brief: caption 3, reel 1, frame 504, has 65 of the 816 frames it needs: {sentences[4]}
      too brief: caption 3, reel 1, frame 569, has 127 of the 1608 frames it needs: {sentences[5]}

      """
  })
}

test "a narrow screen wraps a line, and a word that's too wide is saved and reported"
    with scenarios {
  with_tool(() => {
    subrip = block(1, 1000, 4000, "Donaudampfschiff") + block(2, 5000, 8000, "Come inside now.")
    expect report_on(subrip, options: "--columns 12")
      == "too large: caption 1, reel 1, frame 24: Donaudampfschiff\n"
    expect first_reels_cues()
      == ["CUE 000024 000095 Donaudampfschiff", "CUE 000120 000191 Come|inside now."]
  })
}

// ## Reel changes

test "a reel change leaves a French question its mark, and a title its name" with scenarios {
  with_tool(() => {
    subrip = block(
      1,
      1000,
      9000,
      "Tu viens avec nous ce soir ? Je ne sais pas encore si je pourrai.",
    ) + block(2, 14_000, 18_000, "Ask Dr. Aalto. He knows the tides.")
    expect report_on(subrip, [reel_json(120), reel_json(240), reel_json(240)], every_cue) == """
      too brief: caption 1, reel 1, frame 24, has 96 of the 672 frames it needs: Tu viens avec nous ce soir ?
      too brief: caption 1, reel 2, frame 0, has 96 of the 864 frames it needs: Je ne sais pas encore si je pourrai.
      too brief: caption 2, reel 2, frame 216, has 24 of the 336 frames it needs: Ask Dr. Aalto.
      too brief: caption 2, reel 3, frame 0, has 72 of the 456 frames it needs: He knows the tides.

      """
  })
}

test "the dash of speech that's cut off stays on its reel" with scenarios {
  with_tool(() => {
    subrip = block(1, 1000, 9000, "Wait, I only wanted to –\nNobody asked you anything.")
    expect report_on(subrip, [reel_json(120), reel_json(240)], every_cue) == """
      too brief: caption 1, reel 1, frame 24, has 96 of the 576 frames it needs: Wait, I only wanted to –
      too brief: caption 1, reel 2, frame 0, has 96 of the 624 frames it needs: Nobody asked you anything.

      """
  })
}

test "a reel change goes to a nearby speaker or a caption's end, but not to a distant one"
    with scenarios {
  with_tool(() => {
    boats = "Unfortunately nobody has seen the boats. They left before the thunderstorm."
    subrip = block(1, 8000, 12_000, "- Did you hear that noise outside?\n- Only the wind.")
      + block(2, 19_000, 21_000, "Run!")
      + block(3, 29_000, 33_000, boats)
    expect report_on(subrip, ten_second_reels(4), every_cue) == """
      too brief: caption 1, reel 1, frame 192, has 48 of the 816 frames it needs: - Did you hear that noise outside?
      too brief: caption 1, reel 2, frame 0, has 48 of the 384 frames it needs: - Only the wind.
      too brief: caption 2, reel 2, frame 216, has 24 of the 96 frames it needs: Run!
      too brief: caption 3, reel 3, frame 216, has 24 of the 480 frames it needs: Unfortunately nobody
      too brief: caption 3, reel 4, frame 0, has 72 of the 1296 frames it needs: has seen the boats. They left before the thunderstorm.

      """
  })
}

// ## Gaps

test "--gap ends a cue sooner by just enough, and has no report line of its own" with scenarios {
  with_tool(() => {
    subrip = block(1, 1000, 1833, "Who is there?")
      + block(2, 1833, 2667, "Only me.")
      + block(3, 2708, 3542, "Come inside.")
      + block(4, 3625, 4458, "Thank you.")
    expect report_on(subrip, options: "--gap 2") == """
      too brief: caption 1, reel 1, frame 24, has 18 of the 20 frames it needs: Who is there?
      too brief: caption 2, reel 1, frame 44, has 19 of the 20 frames it needs: Only me.

      """
    expect first_reels_cues() == [
      "CUE 000024 000041 Who is there?",
      "CUE 000044 000062 Only me.",
      "CUE 000065 000084 Come inside.",
      "CUE 000087 000106 Thank you.",
    ]
  })
}

test "--gap separates the parts of a split" with scenarios {
  with_tool(() => {
    expect report_on(block(1, 1000, 5500, "{question} {regret}"), options: "--gap 2") == """
      too brief: caption 1, reel 1, frame 24, has 48 of the 68 frames it needs: {question}
      too brief: caption 1, reel 1, frame 74, has 58 of the 80 frames it needs: {regret}

      """
  })
}

test "--gap leaves a reel's last cue alone" with scenarios {
  with_tool(() => {
    subrip = block(1, 8333, 9167, "Who is there?")
      + block(2, 9167, 10_000, "Only me.")
      + block(3, 10_000, 10_833, "Come inside.")
    expect report_on(subrip, ten_second_reels(2), "--gap 3")
      == "too brief: caption 1, reel 1, frame 200, has 17 of the 20 frames it needs: Who is there?\n"
  })
}

test "--gap counts the machine's frames, and separates cues that meet at a splice" with scenarios {
  with_tool(() => {
    subrip = block(1, 1000, 1875, "Who is there?")
      + block(2, 4000, 5000, "Light the lamp.")
      + block(3, 7000, 7875, "Only me.")
      + block(4, 7875, 9583, "Come inside.")
    expect report_on(subrip, [reel_json(480, [(45, 123)])], "--gap 2", projection_fps: "25") == """
      missing: caption 2: Light the lamp.
      too brief: caption 1, reel 1, frame 23, has 18 of the 20 frames it needs: Who is there?
      too brief: caption 3, reel 1, frame 43, has 18 of the 20 frames it needs: Only me.

      """
  })
}

test "a cue with no room for a gap keeps a frame and its words, and is reported as too brief"
    with scenarios {
  with_tool(() => {
    subrip = block(1, 1000, 1083, "Oh!") + block(2, 1083, 3000, "Come inside.")
    expect report_on(subrip, options: "--gap 2")
      == "too brief: caption 1, reel 1, frame 24, has 1 of the 20 frames it needs: Oh!\n"
    expect first_reels_cues() == ["CUE 000024 000024 Oh!", "CUE 000026 000071 Come inside."]
  })
}

// ## Lengthening

test "--hold lengthens too-brief cues, and the report describes them as they're saved"
    with scenarios {
  with_tool(() => {
    subrip = block(1, 1000, 1500, "Only me.")
      + block(2, 3000, 5000, "Come inside.")
      + block(3, 6000, 7000, "Nobody has seen them since the storm.")
    expect report_on(subrip, options: "--hold 24") == """
      too brief: caption 3, reel 1, frame 144, has 48 of the 53 frames it needs: Nobody has seen them since the storm.
      lengthened: caption 1, reel 1, frame 24, from 12 to 20 frames: Only me.
      lengthened: caption 3, reel 1, frame 144, from 24 to 48 frames: Nobody has seen them since the storm.

      """
    expect first_reels_cues() == [
      "CUE 000024 000043 Only me.",
      "CUE 000072 000119 Come inside.",
      "CUE 000144 000191 Nobody has seen them since the storm.",
    ]
  })
}

test "--lead has only the frames that the cue before didn't hold" with scenarios {
  with_tool(() => {
    subrip = block(1, 1000, 1500, "Who is there?")
      + block(2, 2000, 2500, "Only me.")
      + block(3, 2500, 4000, "Come inside.")
    expect report_on(subrip, options: good_start) == """
      too brief: caption 2, reel 1, frame 46, has 14 of the 20 frames it needs: Only me.
      lengthened: caption 1, reel 1, frame 24, from 12 to 20 frames: Who is there?
      lengthened: caption 2, reel 1, frame 46, from 12 to 14 frames: Only me.

      """
  })
}

test "lengthening stops at a reel change, and its lines come before those of empty reels"
    with scenarios {
  with_tool(() => {
    subrip = block(1, 9375, 9875, "Who is there?")
      + block(2, 10_125, 10_625, "Only me.")
      + block(3, 10_750, 12_000, "Come inside.")
    expect report_on(subrip, ten_second_reels(3), good_start) == """
      too brief: caption 2, reel 2, frame 0, has 16 of the 20 frames it needs: Only me.
      lengthened: caption 1, reel 1, frame 220, from 12 to 20 frames: Who is there?
      lengthened: caption 2, reel 2, frame 0, from 12 to 16 frames: Only me.
      no cues: reel 3

      """
  })
}

test "a cue is held past a splice, and doesn't come before one" with scenarios {
  with_tool(() => {
    subrip = block(1, 1000, 3000, "Light the lamp.")
      + block(2, 10_125, 10_625, "Only me.")
      + block(3, 10_625, 12_000, "Come inside.")
    reels = [reel_json(480, [(36, 60), (192, 48)])]
    expect report_on(subrip, reels, good_start) == """
      shortened: caption 1: Light the lamp.
      too brief: caption 2, reel 1, frame 132, has 15 of the 20 frames it needs: Only me.
      lengthened: caption 1, reel 1, frame 24, from 12 to 22 frames: Light the lamp.
      lengthened: caption 2, reel 1, frame 132, from 12 to 15 frames: Only me.

      """
  })
}

test "the parts of a split share what they gain, earliest first" with scenarios {
  with_tool(() => {
    expect report_on(block(1, 1000, 2500, "No. {after_no}"), options: good_start) == """
      too brief: caption 1, reel 1, frame 38, has 46 of the 111 frames it needs: {after_no}
      lengthened: caption 1, reel 1, frame 18, from 2 to 20 frames: No.
      lengthened: caption 1, reel 1, frame 38, from 34 to 46 frames: {after_no}

      """
  })
}

test "a part that only slid is saved where it slid to, and isn't reported" with scenarios {
  with_tool(() => {
    subrip = block(1, 1000, 2500, "No. {after_no}")
      + block(2, 3500, 4000, "Only me.")
      + block(3, 4000, 6000, "Come inside.")
    expect report_on(subrip, options: "{good_start} --reading-speed 60") == """
      too brief: caption 2, reel 1, frame 80, has 16 of the 20 frames it needs: Only me.
      lengthened: caption 1, reel 1, frame 24, from 2 to 20 frames: No.
      lengthened: caption 2, reel 1, frame 80, from 12 to 16 frames: Only me.

      """
    expect first_reels_cues()[1].starts_with("CUE 000044 000077 We should")
  })
}

test "a joined cue is lengthened, and reported at its new first frame" with scenarios {
  with_tool(() => {
    subrip = block(1, 1000, 3200, "Nobody has seen them since the storm.")
      + block(2, 7990, 8000, "Oh!")
      + block(3, 8000, 8500, "What?")
    expect report_on(subrip, options: "--lead 12", projection_fps: "25") == """
      joined: caption 2+3, reel 1, frame 176: Oh! What?
      lengthened: caption 1, reel 1, frame 21, from 51 to 53 frames: Nobody has seen them since the storm.
      lengthened: caption 2+3, reel 1, frame 176, from 12 to 20 frames: Oh! What?

      """
  })
}

test "two captions with the same number aren't a group" with scenarios {
  with_tool(() => {
    subrip = block(1, 1000, 1500, "Only me.") + block(1, 1500, 3000, "Come inside.")
    expect report_on(subrip, options: "--hold 24")
      == "too brief: caption 1, reel 1, frame 24, has 12 of the 20 frames it needs: Only me.\n"
  })
}

// ## Gaps and lengthening together

test "a gap that had no room stays short, though --lead gives its cue frames" with scenarios {
  with_tool(() => {
    subrip = block(1, 1000, 1042, "Wait") + block(2, 1042, 3000, "Come inside.")
    expect report_on(subrip, options: "--gap 2 --lead 24")
      == "lengthened: caption 1, reel 1, frame 5, from 1 to 20 frames: Wait\n"
    expect first_reels_cues() == ["CUE 000005 000024 Wait", "CUE 000025 000071 Come inside."]
  })
}

test "lengthening leaves a gap of more than two frames" with scenarios {
  with_tool(() => {
    subrip = block(1, 1000, 1500, "Who is there?")
      + block(2, 1750, 2250, "Only me.")
      + block(3, 2500, 3000, "Yes.")
      + block(4, 3000, 5000, "Come inside.")
    expect report_on(subrip, options: "--gap 4 {good_start}") == """
      too brief: caption 2, reel 1, frame 42, has 14 of the 20 frames it needs: Only me.
      too brief: caption 3, reel 1, frame 60, has 8 of the 20 frames it needs: Yes.
      lengthened: caption 1, reel 1, frame 18, from 12 to 20 frames: Who is there?
      lengthened: caption 2, reel 1, frame 42, from 12 to 14 frames: Only me.

      """
  })
}

test "lengthening starts from what a gap of one left, and still leaves two frames" with scenarios {
  with_tool(() => {
    subrip = block(1, 1000, 1833, "Who is there?")
      + block(2, 1833, 2333, "Only me.")
      + block(3, 2583, 4583, "Come inside.")
    expect report_on(subrip, options: "--gap 1 {good_start}") == """
      too brief: caption 2, reel 1, frame 44, has 16 of the 20 frames it needs: Only me.
      lengthened: caption 1, reel 1, frame 23, from 19 to 20 frames: Who is there?
      lengthened: caption 2, reel 1, frame 44, from 12 to 16 frames: Only me.

      """
  })
}

test "the parts of a split keep their gap as they grow" with scenarios {
  with_tool(() => {
    subrip = block(1, 1000, 5500, "{question} {regret}")
    expect report_on(subrip, options: "--gap 2 {good_start}") == """
      too brief: caption 1, reel 1, frame 88, has 68 of the 80 frames it needs: {regret}
      lengthened: caption 1, reel 1, frame 18, from 48 to 68 frames: {question}
      lengthened: caption 1, reel 1, frame 88, from 58 to 68 frames: {regret}

      """
  })
}

// ## The report

test "the report ends with each reel that has footage and no cue" with scenarios {
  with_tool(() => {
    (whole, lost) = (reel_json(240), reel_json(240, [(0, 240)]))
    expect report_on(block(1, 1000, 1500, "Only me."), [whole, whole, lost, whole]) == """
      too brief: caption 1, reel 1, frame 24, has 12 of the 20 frames it needs: Only me.
      no cues: reel 2
      no cues: reel 4

      """
    expect read_file("out/reel-04.cue") is not none
  })
}

test "the reels in the report are just those that have footage, and whose files have no cue" (
  drafts: ReelDrafts,
) with scenarios {
  var subrip = "", free_from = 0
  for index, draft in drafts {
    placing = draft.caption else continue
    start = max(10_000 * index + placing.start, free_from)
    free_from = start + placing.end - placing.start
    subrip.add(block(index, start, free_from, "Hello."))
  }

  reels = drafts.map(draft => draft.kind.json())
  with_tool(() => {
    lines = report_on(subrip, reels).lines().map(line => copy line)
    var expected = lines.filter(line => not line.starts_with("no cues"))
    for index, draft in drafts {
      file = read_file("out/reel-0{index + 1}.cue") else panic("a reel has no file")
      if draft.kind.has_footage and not file.contains("\nCUE ") {
        expected.push("no cues: reel {index + 1}")
      }
    }

    expect lines == expected
  })
}

test "an empty captions file is saved, with every reel in the report" with scenarios {
  with_tool(() => {
    expect report_on("", ten_second_reels(2)) == "no cues: reel 1\nno cues: reel 2\n"
    expect first_reels_cues().is_empty()
  })
}

test "a caption can't send commands to the terminal through the report" with scenarios {
  with_tool(() => {
    write_file("c.srt", "3\n00:01:01,000 --> 00:01:03,000\n\u{9b}2J")
    printed = run_command("c.srt p.json out").stdout
    expect printed.starts_with("missing: caption 3: ") and not printed.contains("\u{9b}")
    expect read_file("out/report.txt")
      == "missing: caption 3: \u{9b}2J\nno cues: reel 1\nno cues: reel 2\n"
  })
}

// ## Saving

test "a folder with files in it is left alone" with scenarios {
  with_tool(() => {
    write_file("out/reel-02.cue", "earlier")
    expect_refusal("c.srt p.json out", 3, "can't create out: it already exists")
    expect read_file("out/reel-02.cue") == "earlier"
  })
}

test "an earlier run's reel is never replaced" with scenarios {
  with_tool(() => {
    write_file("c.srt", block(1, 1000, 3000, "Only me."))
    write_file("p.json", print_json([reel_json(240)]))
    write_file("out/reel-01.cue", "earlier\n")
    expect run_command("c.srt p.json out")
      == CommandResult { exit_code: 3, stderr: "cuewriter: can't create out: it already exists\n" }
    expect read_file("out/reel-01.cue") == "earlier\n" and read_file("out/report.txt") is none
  })
}

test "nothing is saved if the old reader refuses a file"
    with scenarios, OldReader = RefusingReader {} {
  with_tool(() => {
    expect_refusal(
      "c.srt p.json out",
      1,
      "nothing was saved, because the old reader refused reel-01.cue: bad checksum",
    )
  })
}

test "whatever fails, the folder has every reel or doesn't exist" with scenarios {
  with_tool(() => check_all_or_nothing("c.srt p.json out"))
}

test "two runs at once never mix their reels" with scenarios {
  with_tool(() => check_concurrent("c.srt p.json out", "c.srt p.json out --columns 10", busy: [
    "in progress",
  ]))
}
