// These tests run the real main on a simulated machine, with the example's files in mag/.
import server/scenarios { CommandResult, read_file, run_command, write_file }

const example = embed "../example/"

fn with_example(scene: fn()) {
  scenarios.run(main, autostart: false, () => {
    for (name, bytes) in example { write_file("mag/{name}", bytes) }
    scene()
  })
}

fn text_of(name: Str) -> Text { read_file("mag/{name}") else "(missing)" }

fn refusal(message: Str) -> CommandResult {
  CommandResult { exit_code: 1, stderr: "mailing: {message}\n" }
}

test "a preview shows the list and the entitlements, and records nothing" with scenarios {
  with_example(() => {
    history = text_of("mailings.csv")
    expect run_command("preview mag 44/45") == CommandResult {
      stdout: """
        Issue 44/45 would send 5 copies (2 back issues) to 3 subscribers. Nothing was changed.

        subscriber  name         address          issue  kind        charged
        ann         Ann Reyes    1 Elm St, Ashby  44/45  current     2
        cleo        Cléo Martin  3 Quay Ln, Deal  42     back issue  1
        cleo        Cléo Martin  3 Quay Ln, Deal  43     back issue  1
        cleo        Cléo Martin  3 Quay Ln, Deal  44/45  current     2
        dev         Dev Patel    40 High St, Ely  44/45  current     1

        subscriber  name          bought  used  remaining
        ann         Ann Reyes     10      5     5
        bo          Bo Lindqvist  6       2     4
        cleo        Cléo Martin   7       5     2
        dev         Dev Patel     4       4     0

        """,
    }

    expect text_of("mailings.csv") == history
  })
}

test "each mistake has a message and an exit code" with scenarios {
  with_example(() => {
    expect run_command("preview mag 99") == refusal("there's no issue 99 in issues.csv")
    expect run_command("preview mag 47")
      == refusal("issue 44/45 hasn't been mailed yet: send it first, or add it to mailings.csv")
    expect run_command("preview mag").exit_code == 2
    expect run_command("preview elsewhere 43") == CommandResult {
      exit_code: 3,
      stderr: "mailing: \"elsewhere/issues.csv\": no such file or folder\n",
    }

    write_file("mag/mailings.csv", "")
    expect run_command("preview mag 43")
      == refusal(`mailings.csv, line 1: there's no column "mailing"`)
  })
}
