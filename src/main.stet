// speeches --languages LIST FILE...
import cli
import io
import system
import ./doubts
import ./events { Event, Language }
import ./index
import ./logs { Spellings }
import ./report

// Prints the index of a plenary's debate, from its microphone, queue, agenda and console logs.
data Options {
  languages: Text,  // the meeting's languages, as in sme,smj,sma,nob
  files: Files,     // CSV logs, which are merged by time
}

type Files = List<cli.File> where it.size > 0

Options is cli.Cli { languages as "-l --languages LIST", files as "FILE" }

data Failure { exit_code: u8, message: Text }

fn parse_languages(list: Str, edit spellings: Spellings) -> List<Language> {
  var languages = List<Language>()
  for name in list.split(',') {
    language = spellings.usual(name)
    if language.is_empty() or logs.means_floor(language) {
      fail Failure { exit_code: 2, message: "--languages: \"{language}\" can't be a language" }
    }

    _ = languages.push_unique(language)
  }

  languages
}

fn read_log(file: cli.File, edit spellings: Spellings) -> List<Event> {
  text = io.read_text(file.path()) catch e { fail Failure { exit_code: 2, message: e.unquoted() } }
  logs.parse(text, edit spellings) catch e {
    fail Failure { exit_code: 1, message: "{file.text()}:{e.line}: {e.problem.message()}" }
  }
}

fn run(options: Options) {
  // No index is written if a log couldn't be read or understood.
  claim before report.write(_, _, _) { io.read_text never failed and logs.parse never failed }

  var spellings = Spellings.new(), log = List<Event>()
  languages = parse_languages(options.languages, edit spellings)
  for file in options.files { log.append(read_log(file, edit spellings)) }

  log = events.in_order(log)
  entries = index.of_log(log, languages)
  text = report.write(entries, doubts.find(log, entries), languages)
  io.with_stdout(add => add(text)) catch e {
    fail Failure { exit_code: 3, message: "the index is incomplete: {e}" }
  }
}

pub fn main() -> u8 {
  options = cli.read<Options>("speeches", reject_repeats: true) catch e { return cli.report(e) }
  run(options) catch failure {
    return io.report(failure.exit_code, "speeches: {system.unquoted_line(failure.message)}")
  }

  0
}
