// The real main on a simulated machine, with fake helpers as its children.
import error
import io
import json
import tasks
import server/scenarios
import ../../group { Acknowledgment, Release }
import ../../lookup { Answer, Question }
import ../../main
import ../../report { Area }
import ../../tally { Tally }

// The planners' side of things.
pub shared port Feed = FakeFeed { receive, groups, deliveries }

pub data FakeFeed { by_id: Map<Text, Release> = Map(), delivery_count: Int = 0 }

fn FakeFeed.receive(edit self, release: Release) {
  expect release.people >= 2
  if @by_id.get(release.id) is some(earlier) { expect release == earlier }
  @by_id[release.id] = release
  @delivery_count += 1
}

fn FakeFeed.groups(self) -> List<Release> { @by_id.values() }

fn FakeFeed.deliveries(self) -> Int { @delivery_count }

// Plays the shell. A helper's command is the name of one of these behaviors. After "verbose-", it
// also prints all that it's asked to standard error.
fn fake_helper(_program: Str) -> u8 {
  [_, command] = Env.args() else panic("the shell gets -c and a line")
  io.each_stdin_line(line => {
    if command.starts_with("verbose-") { io.print_error(line.utf8_lossy()) }
    answer = match "{command}".trim_prefix("verbose-") {
      "atlas" => look_up(line)
      "picky" => if line.contains("Atlantis") { return } else { look_up(line) }
      "towns" => if line.contains("Visby") {
        fail error.other("it crashes")
      } else {
        look_up_town(line)
      }
      "feed" => keep(line)
      "silent" => return
      "garbled" => "no luck with {line.utf8_lossy()}"
      "stuck" => look_up(`{"address":"M/Lund/Dalby/Skolgatan"}`)
      "crashing" => {
        io.print_error("KeyError: {line.utf8_lossy()}")
        fail error.other("it crashes")
      }
      "forgetful" => {
        ack = keep(line)
        match Feed.deliveries() % 4 {
          1 => fail error.other("it crashes")
          2 => return
          3 => `{"ack":"another group"}`
          else => ack
        }
      }
      else => panic("there's no such helper")
    }

    io.write_stdout("{answer}\n")
  }) catch _ {
    return 1
  }

  0
}

// An address is its areas and then a street, as in "C/Uppsala/Vaksala/Storgatan". Each takes 1 s.
fn look_up(line: [u8]) -> Text {
  Question { address } = json.decode<Question>(line)
  _ = tasks.sleep(1s)
  var areas: List<Text> = address.split('/').map(name => "{name}")
  _ = areas.pop()
  json.encode(Answer { address, areas })
}

// This one knows three towns by their postal addresses, and answers at once. Visby crashes it.
fn look_up_town(line: [u8]) -> Text {
  Question { address } = json.decode<Question>(line)
  towns: List<Area> = [
    ["Norrbottens län", "Kiruna", "Jukkasjärvi"],
    ["Uppsala län", "Uppsala", "Vaksala"],
    ["Skåne län", "Lund", "Dalby"],
  ]
  json.encode(Answer {
    address,
    areas: towns.first_where(town => address.ends_with(town[1])) else [],
  })
}

fn keep(line: [u8]) -> Text {
  release = json.decode<Release>(line)
  Feed.receive(release)
  json.encode(Acknowledgment { ack: release.id })
}

// This is for the commands that run no helpers.
pub fn with_tool(scene: fn()) { scenarios.run(main.main, autostart: false, scene) }

pub fn with_helpers(scene: fn()) {
  scenarios.run(main.main, autostart: false, other_programs: fake_helper, scene)
}

pub fn tally_in(stdout: Str) -> Tally { json.decode<Tally>(stdout) }

// Each group in the feed, in short.
pub fn summaries() -> List<Text> {
  Feed.groups().map(group => {
    "{group.people} aged {group.min_age}-{group.max_age} from {group.origin.last() else "Sweden"}"
  })
}

// Each group in the feed, in full.
pub fn routes() -> List<Text> {
  Feed.groups().map(group => {
    counts = "{group.people} people, {group.moves} moves, {group.min_age}-{group.max_age}"
    "{counts}, {group.origin.join("/")} to {group.destination.join("/")}"
  })
}
