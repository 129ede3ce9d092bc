// These tests run the real main on a simulated machine.
import server/scenarios { CommandResult, run_command }
import ./report

fn with_tool(scene: fn()) { scenarios.run(main, autostart: false, scene) }

test "a sample has valid reports of different people, and follows its seed" with scenarios {
  with_tool(() => {
    sample = run_command("sample --count 50 --seed 1").stdout
    expect Set.of(sample.lines().map(line => report.parse(line).person)).size == 50
    expect run_command("sample --count 50 --seed 1 --interval 1s").stdout == sample
    expect run_command("sample --count 50 --seed 2").stdout != sample
  })
}

test "the stand-in resolver answers each question in turn" with scenarios {
  with_tool(() => {
    questions = `{"address":"Torget 1, 904 00 Umeå"}` + "\n" + `{"address":"Atlantis"}`
    expect run_command("resolve", input: questions).stdout.lines() == [
      `{"address":"Torget 1, 904 00 Umeå","areas":["Västerbottens län","Umeå","Teg"]}`,
      `{"address":"Atlantis","areas":[]}`,
    ]
    expect run_command("resolve", input: "nonsense").exit_code == 1
  })
}
