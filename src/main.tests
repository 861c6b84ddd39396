// These tests run the real main on a simulated machine.
import server/scenarios { CommandResult, run_command }

test "show prints the effective settings, and names each bad line" with scenarios {
  files: [(Str, [u8])] = [("good", "port=1\nport=80 # the web\n"), ("bad", "# a comment\nport\n")]
  scenarios.run(main, autostart: false, files: files, () => {
    expect run_command("show good") == CommandResult { stdout: "port = 80\n" }
    expect run_command("show bad") == CommandResult {
      exit_code: 1,
      stderr: "/here/bad:2: expected NAME = VALUE, or include PATH\n",
    }
  })
}
