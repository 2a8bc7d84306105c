import server/scenarios { CommandResult, run_command }

test "the demo prints what its comments say" with scenarios {
  scenarios.run(main, autostart: false, () => {
    expect run_command("") == CommandResult { stdout: "4\n3\n" }
  })
}

const readme: Str = embed "../../README.md"
const demo: Str = embed "main.stet"
const scenario: Str = embed "../knight.scenario"
const explanation: Str = embed "../knight.out"

test "README.md shows its examples whole" {
  for example in [demo, scenario, explanation] {
    indented = example.lines().map(line => if line.is_empty() { "" } else { "    {line}" })
    expect readme.contains("\n\n{indented.join("\n")}\n\n")
  }
}
