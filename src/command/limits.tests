// The program takes the logs at their word. These are limits that README.md gives for that reason.
import server/scenarios
import ./runner { run_debate, run_log, seating_plan }

test "a name is printed as it was first written, even in a request or as a language"
    with scenarios {
  log = """
    time,event,who
    2027-01-07 09:00:00,request,DAN
    2027-01-07 09:00:10,speech,Dan
    2027-01-07 09:00:10,mic_on,Dan
    2027-01-07 09:01:10,mic_off,Dan
    """
  expect run_log(log, "sme").stdout.contains("speech 1  DAN")
  expect run_log(log, "dan").stdout.contains("speech 1  dan")
}

test "a log that's newest first is read backwards within an instant" with scenarios {
  (first, second, has_gap) = each(("off", "on", false), ("on", "off", true))
  rows: List<Text> = [
    "2027-01-07 09:00:10,speech,Anne,,",
    "2027-01-07 09:00:10,mic_on,Anne,,",
    "2027-01-07 09:01:00,console_{first},north,floor,nob",
    "2027-01-07 09:01:00,console_{second},north,floor,nob",
    "2027-01-07 09:05:00,mic_off,Anne,,",
  ]
  header = "time,event,who,source,language\n"
  expect run_debate(header + rows.join("\n")).stdout.contains("nob 4:00") == has_gap
  expect run_debate(header + rows.reversed().join("\n")).stdout.contains("nob 4:00") != has_gap
}

test "a console log from the day before leaves its last state in force" with scenarios {
  log = """
    time,event,who,source,language
    2027-01-06 09:00:00,console_on,north,floor,sme
    2027-01-07 09:00:10,speech,Anne,,
    2027-01-07 09:00:10,mic_on,Anne,,
    2027-01-07 09:01:10,mic_off,Anne,,
    """
  stdout = run_log(log).stdout
  expect stdout.contains("Unavailable passages\n  None.") and not stdout.contains("To check")
}

test "a microphone that's left on with nobody to take the floor counts in full" with scenarios {
  log = """
    time,event,who
    2027-01-07 09:00:00,mic_on,Tom
    2027-01-07 10:00:00,mic_off,Tom
    2027-01-07 10:00:00,speech,Anne
    2027-01-07 10:00:00,mic_on,Anne
    2027-01-07 11:00:00,mic_off,Anne
    """
  stdout = run_debate(log).stdout
  expect stdout.contains("1:00:00  chair") and stdout.contains("1:00:00  speech 1")
  expect not stdout.contains("To check")
}

test "with no recognition, a speech at the lectern goes to a chair who's on" with scenarios {
  log = """
    {seating_plan}
    2027-01-07 09:00:00,mic_on,,,,,1
    2027-01-07 09:00:10,mic_on,,,,,L
    2027-01-07 09:05:00,mic_off,,,,,L
    2027-01-07 09:05:10,mic_off,,,,,1
    """
  stdout = run_debate(log).stdout
  expect stdout.contains("5:10  chair  Tom") and not stdout.contains("To check")
}
