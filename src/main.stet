// The command. It exits with 1 if a line was refused, and with 2 if the script can't be read.
import cli
import io
import system
import ./group { Group }
import ./script { Script }
import ./session

// Plays a script in which a knitting group edits linked motifs over an unreliable network.
data Options {
  script: cli.FileOrDash,  // the script, or - for standard input
  more: List<Text>,        // lines to play after the script, which then prints nothing itself
  seed: Int = 1,           // chooses the faults, which are the same in every run with this seed
}

Options is cli.Cli { script as "SCRIPT", more as "LINE" }

fn complain(message: Str) { Log.line("motifs: {system.unquoted_line(message)}") }

// The lines from the command line are numbered on from the last one of the file.
fn location(line_number: Int, file_lines: Int) -> Text {
  if line_number > file_lines {
    "extra line {line_number - file_lines}"
  } else {
    "line {line_number}"
  }
}

// A refused line changes nothing, so the script goes on after it.
fn play(parsed: Script, options: Options, file_lines: Int) -> u8 {
  var group = Group(parsed.devices, options.seed), exit_code: u8 = 0
  for line in parsed.lines {
    match session.run_line(edit group, line) {
      :done(transcript) => if options.more.is_empty() or line.number > file_lines {
        Console.print(transcript.trim_suffix("\n"))
      }
      :refused(reason) => {
        complain("{location(line.number, file_lines)}: {line.text}: {reason}")
        exit_code = 1
      }
    }
  }

  exit_code
}

pub fn main() -> u8 {
  options = cli.read<Options>("motifs") catch e { return cli.report(e) }
  contents = io.reader_or_stdin(options.script.path()).read_all() catch e {
    return io.report(2, "motifs: {e}")
  }

  source = contents.utf8() else return io.report(2, "motifs: the script isn't UTF-8")
  file_lines = source.count("\n") + 1
  parsed = script.parse("{source.trim_prefix("\u{feff}")}\n{options.more.join("\n")}") catch e {
    complain("{location(e.line_number, file_lines)}: {e.message}")
    return 2
  }

  play(parsed, options, file_lines)
}
