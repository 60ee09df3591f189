// These tests run the real main on a simulated machine.
import server/scenarios { CommandResult, run_command }

fn with_tool(scene: fn()) {
  scenarios.run(main, autostart: false, files: [("home/a", ""), ("home/b/c", "")], scene)
}

test "it counts the files and folders" with scenarios {
  with_tool(() => {
    expect run_command("home") == CommandResult { stdout: "3 files seen\n" }
  })
}

test "it refuses what isn't a folder" with scenarios {
  with_tool(() => {
    expect run_command("x")
      == CommandResult { exit_code: 2, stderr: "filefactory: \"x\": no such file or folder\n" }
    expect run_command("home/a").exit_code == 2
  })
}
