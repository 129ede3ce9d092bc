import server/scenarios { run_command }
import ../report
import ../scenarios/helpers/scene { with_tool }

with scenarios

test "a sample has valid reports of different people, and follows its seed" {
  with_tool(() => {
    sample = run_command("sample --count 50 --seed 1").stdout
    expect Set.of(sample.lines().map(line => report.parse(line).person)).size == 50
    expect run_command("sample --count 50 --seed 1 --interval 1s").stdout == sample
    expect run_command("sample --count 50 --seed 2").stdout != sample
  })
}
