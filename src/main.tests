// The sample day and the command line. The other tests of the whole command are in command/.
import server/scenarios { CommandResult, run_command }
import ./command/runner { with_sample }
import ./helpers { readme }

const short_log: [u8] = embed "../sample/short/log.csv"
const sample_index: [u8] = embed "../sample/index.txt"
const by_seat_index: [u8] = embed "../sample/by_seat/index.txt"
const by_name_index: [u8] = embed "../sample/by_name/index.txt"

test "README.md's example runs as shown" with scenarios {
  with_sample(() => {
    printed = run_command("--languages sme,nob,sma short/log.csv")
    expect printed.exit_code == 0
    expect readme.contains("```\n{short_log.utf8_lossy()}```")
    expect readme.contains("```\n{printed.stdout}```")
  })
}

test "the sample day, with its files in any order" with scenarios {
  files = each(
    "agenda.csv consoles.csv microphones.csv queue.csv",
    "queue.csv microphones.csv consoles.csv agenda.csv",
  )
  with_sample(() => {
    expect run_command("--languages sme,nob,sma {files}")
      == CommandResult { stdout: sample_index.utf8_lossy() }
  })
}

test "the sample day, by seat" with scenarios {
  files = "by_seat/microphones.csv by_seat/seats.csv agenda.csv consoles.csv queue.csv"
  with_sample(() => {
    expect run_command("--languages sme,nob,sma {files}")
      == CommandResult { stdout: by_seat_index.utf8_lossy() }
  })
}

test "the sample day, with relay by name" with scenarios {
  files = "by_name/consoles.csv agenda.csv microphones.csv queue.csv"
  with_sample(() => {
    expect run_command("--languages sme,nob,sma {files}")
      == CommandResult { stdout: by_name_index.utf8_lossy() }
  })
}

test "a language that's named twice counts once" with scenarios {
  with_sample(() => {
    expect run_command("-l sme,nob,SME,sma agenda.csv consoles.csv microphones.csv queue.csv")
      == CommandResult { stdout: sample_index.utf8_lossy() }
  })
}

test "a wrong command line or a missing file exits with 2" with scenarios {
  with_sample(() => {
    for arguments in ["-l sme gone.csv", "-l sme,nob agenda.csv gone.csv"] {
      expect run_command(arguments)
        == CommandResult { exit_code: 2, stderr: "speeches: gone.csv: no such file or folder\n" }
    }

    expect run_command("-l sme,floor queue.csv") == CommandResult {
      exit_code: 2,
      stderr: "speeches: --languages: \"floor\" can't be a language\n",
    }

    for wrong in ["queue.csv", "-l sme", "-l sme, queue.csv", "-l sme -l nob queue.csv"] {
      expect run_command(wrong).exit_code == 2
    }
  })
}
