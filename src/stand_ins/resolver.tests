import server/scenarios { run_command }
import ../scenarios/helpers/scene { with_tool }

with scenarios

test "the stand-in resolver answers each question in turn" {
  with_tool(() => {
    questions = `{"address":"Torget 1, 904 00 Umeå"}` + "\n" + `{"address":"Atlantis"}`
    expect run_command("resolve", input: questions).stdout.lines() == [
      `{"address":"Torget 1, 904 00 Umeå","areas":["Västerbottens län","Umeå","Teg"]}`,
      `{"address":"Atlantis","areas":[]}`,
    ]
    expect run_command("resolve", input: "nonsense").exit_code == 1
  })
}
