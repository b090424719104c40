// These tests run the real main on a simulated machine.
import server/scenarios { CommandResult, run_command }

test "a word is split into letters" with scenarios {
  scenarios.run(main, autostart: false, files: [("letters", "a n g ng")], () => {
    expect run_command("letters nanga") == CommandResult { stdout: "n a ng a\n" }
  })
}
