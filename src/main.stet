// cuewriter CAPTIONS PRINT OUT
//
// Creates the folder OUT, with a cue file for each reel and a report, and prints the report.
import cli
import file_trees
import io
import json
import printf
import system
import ./captions { Caption }
import ./layout
import ./lengthening
import ./prints { Print }
import ./read_back { File }
import ./reading
import ./report
import ./retiming
import ./spacing

// The cue files that are saved are the ones that passed the check through the old reader. They were
// checked against the spaced, lengthened schedule for the captions and the print that were read.
claim before save(_, cue_files, _) {
  any retiming.retime(translation, print, _) returned schedule {
    read_captions returned translation
      and read_print returned print
      and any lengthening.lengthen(spaced, spliced, limits, _) returned lengthened {
        spacing.leave_gaps(schedule, limits.gap) returned spaced
          and spliced == print
          and read_back.checked_files(lengthened.schedule, translation, print, _) returned cue_files
      }
  }
}

claim never uses files except [files.read, save]

// Retimes a film's captions for its print, and writes a cue file for each reel.
data Options {
  captions: cli.File,                               // the translation, as a SubRip (.srt) file
  print: cli.File,                                  // the print's inspection report, as JSON
  out: cli.File,                                    // the folder to create
  columns: layout.Columns = 42,                     // the widest line that the screen can show
  reading_speed: reading.CharactersPerSecond = 17,  // characters that can be read in a second
  gap: spacing.Gap = 0,                             // frames to leave empty between cues
  hold: lengthening.Allowance = 0,                  // frames that a too-brief cue may stay later
  lead: lengthening.Allowance = 0,                  // frames that a too-brief cue may come earlier
}

Options is cli.Cli { captions as "CAPTIONS", print as "PRINT", out as "OUT" }

type Failure = bad_input(Text) | failed_check(Text) | not_written(Text)

fn read_captions(file: cli.File) -> List<Caption> {
  captions.parse(io.read_text(file.path())) catch e {
    fail Failure.bad_input(match e {
      io.Error(error) => "{error.unquoted()}"
      captions.InvalidLine(invalid) => "{file}: line {invalid.line}: {invalid.problem.message}"
    })
  }
}

fn read_print(file: cli.File) -> Print {
  prints.parse(io.read(file.path())) catch e {
    fail Failure.bad_input(match e {
      io.Error(error) => "{error.unquoted()}"
      json.Error(error) => "{file}: {error}"
      prints.TooLong(_) => "{file}: the reels add up to more than a billion frames"
    })
  }
}

fn report_file(lines: [Text]) -> File {
  File { name: "report.txt", contents: lines.map(line => "{line}\n").join("") }
}

// The folder appears whole or not at all, so reels that were timed for different prints never mix.
fn save(out: Path, cue_files: [File], report_lines: [Text]) {
  claim before add_file(_, file) { cue_files.has(file) or file == report_file(report_lines) }

  claim if succeeds {
    every file in cue_files + [report_file(report_lines)] { add_file(_, file) returned _ }
  }

  claim never uses files except [file_trees.save_tree_with, add_file]

  options = system.TreeOptions {
    max_total_bytes: Size.largest(),
    mode: 0o666,
    allow_empty_target: true,
  }

  file_trees.save_tree_with(out, options, (edit folder) => {
    for file in cue_files { add_file(edit folder, file) }
    add_file(edit folder, report_file(report_lines))
  })
}

fn add_file(edit folder: file_trees.TreeWriter, file: File) {
  folder.add_file(file.name, add => add(file.contents))
}

fn run(options: Options) {
  // The report that's saved has a line for each finding about the cues that were checked.
  claim before save(_, cue_files, report_lines) {
    any read_back.checked_files(schedule, translation, print, columns) returned checked {
      any lengthening.lengthen(_, _, limits, speed) returned lengthened {
        findings = report.on_footage(translation, print)
          + report.on_reading(schedule.cues, columns, options.reading_speed)
          + report.on_lengthening(schedule.cues, lengthened.gains)
          + report.on_reels(schedule.cues, print)
        limits.hold == options.hold
          and limits.lead == options.lead
          and limits.gap == options.gap
          and speed == options.reading_speed
          and schedule == lengthened.schedule
          and checked == cue_files
          and report_lines == findings.map(finding => finding.line())
      }
    }
  }

  claim if succeeds { save returned _ }

  translation = read_captions(options.captions)
  print = read_print(options.print)
  rounded = retiming.retime(translation, print, options.columns) catch e {
    fail Failure.bad_input("caption {e.caption} starts after the last reel ends")
  }

  spaced = spacing.leave_gaps(rounded, options.gap)
  limits = lengthening.Limits { hold: options.hold, lead: options.lead, gap: options.gap }
  lengthened = lengthening.lengthen(spaced, print, limits, options.reading_speed)
  schedule = lengthened.schedule
  files = read_back.checked_files(schedule, translation, print, options.columns) catch e {
    fail Failure.failed_check("nothing was saved, because {e.message()}")
  }

  findings = report.on_footage(translation, print)
    + report.on_reading(schedule.cues, options.columns, options.reading_speed)
    + report.on_lengthening(schedule.cues, lengthened.gains)
    + report.on_reels(schedule.cues, print)
  lines = findings.map(finding => finding.line())

  save(options.out.path(), files, lines) catch e {
    fail Failure.not_written("can't create {options.out}: {e}")
  }

  printable = lines.map(line => "{printf.replace_control_chars(line)}\n").join("")
  io.write_stdout(printable) catch e {
    fail Failure.not_written("the files were saved, but the report wasn't printed: {e}")
  }
}

fn main() -> u8 {
  options = cli.read<Options>("cuewriter") catch e { return cli.report(e) }
  run(options) catch failure {
    return match failure {
      :failed_check(message) => report_error(1, message)
      :bad_input(message) => report_error(2, message)
      :not_written(message) => report_error(3, message)
    }
  }

  0
}

fn report_error(exit_code: u8, message: Str) -> u8 {
  io.report(exit_code, "cuewriter: {system.unquoted_line(message)}")
}
