// A stand-in for the slow address service, which knows only the toy map.
import cli
import io
import json
import tasks
import ../lookup { Answer, Question }
import ./places

pub data Options {
  delay: Duration = 20ms,  // how long each answer takes
}

pub Options is cli.Cli { delay as "--delay DURATION" }

pub fn run(options: Options) {
  io.each_stdin_line(line => {
    Question { address } = json.decode<Question>(line)
    if options.delay > 0s { _ = tasks.sleep(options.delay) }
    answer = Answer { address, areas: places.area_of(address) else [] }
    io.write_stdout("{json.encode(answer)}\n")
  })
}
