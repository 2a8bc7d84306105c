import server/scenarios { CommandResult, run_command }

test "the demo prints what its comments say" with scenarios {
  scenarios.run(main, autostart: false, () => {
    expect run_command("") == CommandResult { stdout: "4\n3\n" }
  })
}
