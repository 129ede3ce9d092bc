// A stand-in for the planners' feed, which keeps each group once, as a line in a file.
import error
import io
import json
import ../group { Acknowledgment, Release }

const line_start = `{"id":"`

pub fn run(path: Path) {
  // The file stays locked, so a publisher that replaces this one waits until it's gone.
  var feed = io.open_appender(path), ids = Set<Text>()
  contents = feed.file.read_all()
  end_of_lines = (contents.find_last('\n') else -1) + 1
  for line in contents[..end_of_lines].split('\n') {
    if not line.is_empty() { ids.add(json.decode<Release>(line).id) }
  }

  if end_of_lines < contents.size {
    error.check(is_torn_release(contents[end_of_lines..]), "the file isn't a feed of groups")
    feed.cut_to(end_of_lines)
  }

  io.each_stdin_line(line => {
    id = json.decode<Release>(line).id
    if ids.add(id) { feed.add(concat([line, "\n"])) }

    // A repeat is synced too, since the run that wrote it may have been killed before its sync.
    feed.sync()
    io.write_stdout("{json.encode(Acknowledgment { ack: id })}\n")
  })
}

// A crash may leave the start of a line, and zeros in place of the rest. It was never acknowledged.
fn is_torn_release(text: [u8]) -> Bool {
  written = text[..text.find_or_end(0)]
  written.starts_with(line_start) or line_start.bytes.starts_with(written)
}
