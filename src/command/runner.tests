// Runs the real main on a simulated machine. The other files in this folder test the whole command
// that way, and each has one subject.
import server/scenarios { CommandResult, run_command, write_file }
import ../main

const sample: [(Str, [u8])] = embed "../../sample/"

pub fn with_sample(scene: fn()) {
  scenarios.run(main.main, autostart: false, files: sample, scene)
}

// Runs the command on these files, each a name and its text, on a disk that has no others.
pub fn run_files(files: List<(Text, Text)>, languages: Str) -> CommandResult {
  var printed: CommandResult? = none
  scenarios.run(main.main, autostart: false, () => {
    for (name, text) in files { write_file(name, text) }
    printed = run_command("-l {languages} {files.map(((name, _)) => name).join(" ")}")
  })

  printed else panic("the scene didn't run")
}

pub fn run_log(log: Str, languages: Str = "sme") -> CommandResult {
  run_files([("log.csv", log)], languages)
}

// Tom chairs a debate on the budget, which goes into Norwegian. Only Eva doesn't speak North Sámi.
const debate_opening = """
  time,event,who,item,source,language
  2027-01-07 09:00:00,chair,Tom,,,
  2027-01-07 09:00:00,agenda,,Budget,,
  2027-01-07 09:00:00,speaks,Tom,,,sme
  2027-01-07 09:00:00,speaks,Anne,,,sme
  2027-01-07 09:00:00,speaks,Nils,,,sme
  2027-01-07 09:00:00,speaks,Eva,,,nob
  2027-01-07 09:00:00,console_on,north,,floor,nob
  """

// Runs the command on that opening, and then this log.
pub fn run_debate(log: Str, languages: Str = "sme,nob") -> CommandResult {
  run_files([("opening.csv", debate_opening), ("log.csv", log)], languages)
}

// The start of a log from a hall with three seats and a lectern.
pub const seating_plan = """
  time,event,who,item,source,language,mic
  2027-01-07 09:00:00,seat,Tom,,,,1
  2027-01-07 09:00:00,seat,Anne,,,,7
  2027-01-07 09:00:00,seat,Nils,,,,8
  2027-01-07 09:00:00,lectern,,,,,L
  """
