// A stand-in for the planners' feed, which keeps each group once, as a line in a file.
import error
import io
import json
import ../group { Acknowledgment, Release }

const line_start = `{"id":"`
const not_a_feed = "the file isn't a feed of groups"

pub fn run(path: Path) {
  // The file stays locked, so a publisher that replaces this one waits until it's gone.
  var feed = io.open_appender(path)
  var ids = read_and_mend(edit feed)
  io.each_stdin_line(line => {
    id = json.decode<Release>(line).id
    if ids.add(id) { feed.add(concat([line, "\n"])) }

    // A repeat is synced too, since the run that wrote it may have been killed before its sync.
    feed.sync()
    io.write_stdout("{json.encode(Acknowledgment { ack: id })}\n")
  })
}

// Returns the ids of the feed's groups, and leaves it ending in a whole line.
fn read_and_mend(edit feed: io.Appender) -> Set<Text> {
  contents = feed.file.read_all()
  end_of_lines = end_of_whole_lines(contents)
  var ids = Set<Text>()
  for line in contents[..end_of_lines].split('\n') {
    if not line.is_empty() { ids.add(json.decode<Release>(line).id) }
  }

  tail = contents[end_of_lines..]
  if tail.is_empty() { return ids }

  // If there's more after the zeros, only an earlier group can show that this is a feed.
  written = tail[..tail.find_or_end(0)]
  error.check(not ids.is_empty() or tail[written.size..].all(byte => byte == 0), not_a_feed)
  if id_in(written) is some(id) {
    // This group may have been acknowledged, and have lost its line ending since.
    ids.add(id)
    feed.cut_to(end_of_lines + written.size)
    feed.add("\n")
    feed.sync()
  } else {
    error.check(is_unfinished_release(written), not_a_feed)
    feed.cut_to(end_of_lines)
  }

  ids
}

// A crash may cut the last line short, or leave zeros in any part of it.
fn end_of_whole_lines(contents: [u8]) -> Int {
  last_start = ((contents.strip_suffix("\n") else contents).find_last('\n') else -1) + 1
  is_whole = contents.ends_with("\n") and not contents[last_start..].has(0)
  if is_whole { contents.size } else { last_start }
}

fn id_in(line: [u8]) -> Text? { json.try_decode<Release>(try line.utf8())?.id }

fn is_unfinished_release(text: [u8]) -> Bool {
  (text.starts_with(line_start) or line_start.bytes.starts_with(text)) and not text.has('}')
}
