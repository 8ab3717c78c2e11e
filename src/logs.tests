import ./helpers { csv_of, event, second }
import ./model { Member, Step }

const header = "time,event,who,language,source,item\n"

fn parsed(text: Str) -> List<Event> {
  var spellings = Spellings.new()
  parse(text, edit spellings)
}

// Parses one row, given without its time.
fn action(row: Str) -> Action { parsed("{header}2027-01-07 09:00:00,{row}\n")[0].action }

test "each kind of row is read" {
  expect action("mic_on,Anne,,,") == :mic_on(:personal("Anne"))
  expect action("mic_off,Anne,,,") == :mic_off(:personal("Anne"))
  expect action("chair,Tom,,,") == :chair("Tom")
  expect action(`agenda,,,,"Budget, part 2"`) == :agenda("Budget, part 2")
  expect action("adjourn,,,,") == :adjourn
  expect action("request,Anne,,,") == :request("Anne")
  expect action("withdraw,Anne,,,") == :withdraw("Anne")
  expect action("speech,Anne,,,") == :recognize("Anne", :speech)
  expect action("Reply, Anne ,,,") == :recognize("Anne", :reply)
  expect action("end,Anne,,,") == :end("Anne")
  expect action("speaks,Anne,sme,,") == :speaks("Anne", "sme")
  expect action("console_on,1,nob,Floor,")
    == :console_on("1", Routing { source: :floor, output: "nob" })
  expect action("console_on,2,sma,nob,")
    == :console_on("2", Routing { source: :channel("nob"), output: "sma" })
  expect action("console_off,2,,,") == :console_off("2")
}

// Parses rows that are given without their times, under these columns.
fn actions(columns: Str, rows: [Str]) -> List<Action> {
  lines = rows.map(row => "2027-01-07 09:00:00,{row}\n").join("")
  parsed("time,event,{columns}\n{lines}").map(row => copy row.action)
}

test "a switch may give a microphone in place of a person, but a person comes first" {
  expect actions("mic", ["mic_on,7", "mic_off, 7 "])
    == [:mic_on(:named("7")), :mic_off(:named("7"))]
  expect actions("who,mic", ["mic_on,Anne,7", "mic_off,\u{a0},7"])
    == [:mic_on(:personal("Anne")), :mic_off(:named("7"))]
}

test "a switch with neither is refused" {
  name = each("mic_on", "mic_off")
  expect actions("who,mic", ["{name},, "]) fails BadLog { line: 2, problem: :no_microphone }
  expect actions("mic", ["{name},"]) fails BadLog { line: 2, problem: :no_microphone }
}

test "a seat needs both a microphone and a person" {
  expect actions("who,mic", ["seat,Anne,7"]) == [:seat("7", "Anne")]
  expect actions("who,mic", ["seat,,7"]) fails BadLog { line: 2, problem: :missing_cell("who") }
  expect actions("who,mic", ["seat,Anne,"]) fails BadLog { line: 2, problem: :missing_cell("mic") }
  expect actions("who", ["seat,Anne"]) fails BadLog { line: 2, problem: :missing_column("mic") }
}

test "a lectern needs a microphone" {
  expect actions("mic", ["lectern,L"]) == [:lectern("L")]
  expect actions("who,mic", ["lectern,Anne,"]) fails BadLog {
    line: 2,
    problem: :missing_cell("mic"),
  }
}

test "microphones match whatever their case, and are spelled apart from people and ignored cells" {
  expect actions("who,mic", ["mic_on,Tom,ÅSA", "mic_on,,åsa", "mic_on,Åsa,", "mic_off,,ÅSA"]) == [
    :mic_on(:personal("Tom")),
    :mic_on(:named("åsa")),
    :mic_on(:personal("Åsa")),
    :mic_off(:named("åsa")),
  ]
}

fn listens_to(take source: Source) -> Action {
  :console_on("south", Routing { source, output: "sma" })
}

test "a console may name another in place of a source, but a source comes first" {
  expect actions("who,language,relay", [
    "console_on,south,sma, north ",
    "console_on,south,sma,NORTH",
  ]) == [listens_to(:console("north")), listens_to(:console("north"))]
  expect actions("who,language,source,relay", [
    "console_on,south,sma,\u{a0},north",
    "console_on,south,sma,floor,north",
    "console_on,south,sma,nob,north",
    "console_on,south,sma,,floor",
  ])
    == [
      listens_to(:console("north")),
      listens_to(:floor),
      listens_to(:channel("nob")),
      listens_to(:console("floor")),
    ]
}

test "a console with neither is refused" {
  expect actions("who,language,source,relay", ["console_on,south,sma,, "]) fails BadLog {
    line: 2,
    problem: :no_source,
  }

  expect actions("who,language,relay", ["console_on,south,sma,"]) fails BadLog {
    line: 2,
    problem: :no_source,
  }

  expect actions("who,language", ["console_on,south,sma"]) fails BadLog {
    line: 2,
    problem: :missing_column("source"),
  }
}

test "a relay that's ignored lends its spelling to nothing" {
  rows = ["console_on,south,sma,floor,NORTH", "chair,Tom,,,NORTH", "console_off,north,,,"]
  expect actions("who,language,source,relay", rows)
    == [listens_to(:floor), :chair("Tom"), :console_off("north")]
}

test "a spreadsheet's export is read, with its own columns in its own order" {
  text = "\u{feff}Seat;Who;Event;Time\r\n4;Sara, Anne;mic_on;2027-01-07 09:00:05\r\n;;;\r\n"
  expect parsed(text) == [event(5, :mic_on(:personal("Sara, Anne")))]
}

test "a name is the same whatever its case, and however its accents are stored" {
  text =
    "time,event,who\n2027-01-07 09:00:00,mic_on,Máret\n2027-01-07 09:00:01,mic_off,MA\u{301}RET"
  expect parsed(text)
    == [event(0, :mic_on(:personal("Máret"))), event(1, :mic_off(:personal("Máret")))]
}

// A relay whose source were spelled its own way would pass for a broken one.
test "items, consoles and languages are matched whatever their case, in every column" {
  rows = ["agenda,,,,Budget", "console_on,Booth,sma,nob,", "speaks,Anne,sme,,"]
  log = rows.map(row => "2027-01-07 09:00:00,{row}\n").join("")
  both = parsed("{header}{log}{log.upper_ascii()}")
  expect both[3..] == both[..3]
}

test "a cell with only a no-break space is empty" {
  expect action("mic_on,\u{a0},,,") fails BadLog { line: 2, problem: :missing_cell("who") }
}

test "a time has a date and seconds, and no zone" {
  expect parse_time("2027-01-07 09:00:07") == second(7)
  expect parse_time("2027-01-07T09:00:07.250") == second(7) + 250ms
  expect parse_time(
    each(
      "09:00:07",
      "2027-01-07",
      "2027-01-07 09:00",
      "2027-02-30 09:00:07",
      "2027-01-07 24:00:00",
      "2027-01-07T09:00:07Z",
      "2027-01-07T09:00+01:00",
      "2027-01-07T09:00:07.250+01:00",
    )
  ) is none
}

test "a row that can't be understood is refused, with its line" {
  expect action("mic_up,Anne,,,") fails BadLog { line: 2, problem: :unknown_event("mic_up") }
  expect action("mic_on, ,,,") fails BadLog { line: 2, problem: :missing_cell("who") }
  expect action("console_on,1,nob,,") fails BadLog { line: 2, problem: :missing_cell("source") }
  expect action("speaks,Anne,floor,,") fails BadLog { line: 2, problem: :floor_as_language }
  expect action("mic_on,Anne") fails BadLog { line: 2, problem: :not_csv(:wrong_cell_count) }
  expect parsed("time,event\n\nnoon,adjourn") fails BadLog { line: 3, problem: :bad_time("noon") }
  expect parsed("time,event\n2027-01-07 09:00:00,mic_on") fails BadLog {
    line: 2,
    problem: :missing_column("who"),
  }
}

test "a file with no header is refused" {
  expect parsed(each("", "2027-01-07 09:00:00,adjourn\n")) fails BadLog {
    line: 1,
    problem: :missing_column("time"),
  }
}

test "a header's mistake is reported on its own line, even after blank ones" {
  blank_lines = each(0, 1, 2)
  expect parsed("\n".repeat(blank_lines) + "time,who\n") fails BadLog {
    line: blank_lines + 1,
    problem: :missing_column("event"),
  }
}

test "every row is read, in order and to the millisecond" (rounds: List<(Step, Member)>, ms: u16) {
  log = model.log_of(model.steps_of(rounds), 2).map(row => Event { ..row, at: row.at + 1ms * ms })
  text = csv_of(log).replace(",", each(",", ";", "\t", "|")).replace("\n", each("\n", "\r\n"))
  expect parsed(text) == log
}

// Each table has an ignored column and a blank row, whose cells are otherwise never looked at.
test "a line break in any cell is refused on its row's line, and the same cell without it isn't" (
  rounds: List<(Step, Member)>,
  place: u16,
) {
  log = model.log_of(model.steps_of(rounds), 1)
  var rows: List<List<Text>> =
    csv_of(log).lines().map(line => "{line}, ".split(',').map(t => copy t))
  rows.insert(2, List.filled(9, ""))
  (row, column) = (Int(place) / 9 % rows.size, Int(place) % 9)
  (separator, ending) = (each(",", ";"), each("\n", "\r\n"))
  value = copy rows[row][column]

  rows[row][column] = "\"{value} \""
  expect parsed(rows.map(cells => cells.join(separator)).join(ending)) == log

  rows[row][column] = "\"{value}{each("\n", "\r\n", "\r", "\n\"\"a\"\"\n")}\""
  expect parsed(rows.map(cells => cells.join(separator)).join(ending)) fails BadLog {
    line: row + 1,
    ..,
  }
}

test "a line break is reported where its row begins, whatever comes after it" {
  rest = each(
    "b\"\n",
    "b\";one cell too many\n",
    "2027-01-07 09:00:01;adjourn;\"a note that's quoted as it should be\"\n",
    "lines, which\nlook, like\nrows, with\nanother, separator\"\n",
  )
  expect parsed("time;event;note\n\n2027-01-07 09:00:00;adjourn;\"a\n{rest}") fails BadLog {
    line: 3,
    ..,
  }
}
