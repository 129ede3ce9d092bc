// A stand-in for the planners' feed, which keeps each group once, as a line in a file. Any number
// of publishers may share the file, by taking turns.
import backoff
import error
import io
import json
import ../group { Acknowledgment, Release }

const usual_start = `{"id":"`  // A group that's given by hand may start in other ways.
const not_a_feed = "the file isn't a feed of groups"

// The feed as this publisher's last turn left it. Others may have added to it since.
type Feed { ids: Set<Text> = Set(), size: Size = 0, bookmark: io.Bookmark? = none }

pub fn run(path: Path) {
  var feed = Feed {}
  feed.take_turn(path, none)  // A wrong file is refused at once.
  io.each_stdin_line(line => {
    id = json.decode<Release>(line).id
    feed.take_turn(path, (id, line))
    io.write_stdout("{json.encode(Acknowledgment { ack: id })}\n")
  })
}

// Catches up with the file, and adds the group if it's new. Other publishers wait meanwhile, so
// this mustn't wait for input or output.
fn Feed.take_turn(edit self, path: Path, group: (Str, [u8])?) {
  var log = io.open_appender(path, @bookmark.take())
  if log.change is :other { self = Feed {} }
  if log.size > @size {
    @read_and_mend(edit log, is_first_turn: group is none)

    // The last writer may have been killed before its sync. Its group has to be safe before it's
    // acknowledged, and before a line follows it, since only a last line can be mended.
    sync_or_undo(edit log)
  }

  if group is some((id, line)) and @ids.add(id) {
    // It has to start with its brace, to be recognized if it's torn.
    log.add(concat([line[line.find_or_end('{')..], "\n"]))
    sync_or_undo(edit log)
  }

  @size = log.size
  @bookmark = log.into_bookmark()
}

// After a failed sync the new bytes still read back, so the others would take them for saved. The
// library cuts them off, but the disk may fail that too.
fn sync_or_undo(edit log: io.Appender) {
  log.sync() catch e {
    backoff.retry_any_failure(() => log.cut_to(log.synced_size))
    fail e
  }
}

// Notes the ids of the groups that are new since the last turn, and leaves the file ending in a
// whole line.
fn Feed.read_and_mend(edit self, edit log: io.Appender, is_first_turn: Bool) {
  news = log.file.read_exact(@size, log.size - @size) else fail log.file.error(:changed)
  end_of_lines = end_of_whole_lines(news)
  for line in news[..end_of_lines].split('\n') {
    if not line.is_empty() { @ids.add(json.decode<Release>(line).id) }
  }

  tail = news[end_of_lines..]
  if tail.is_empty() { return }

  // If there's more after the zeros, only an earlier group can show that this is a feed.
  written = tail[..tail.find_or_end(0)]
  error.check(not @ids.is_empty() or tail[written.size..].all(byte => byte == 0), not_a_feed)
  if id_in(written) is some(id) {
    // This group may have been acknowledged, and have lost its line ending since.
    @ids.add(id)
    log.cut_to(@size + end_of_lines + written.size)
    log.add("\n")
  } else {
    is_known_feed = not is_first_turn or not @ids.is_empty()
    start = if is_known_feed { "\{" } else { usual_start }
    error.check(is_unfinished_object(written, start), not_a_feed)
    log.cut_to(@size + end_of_lines)
  }
}

// A crash may cut the last line short, or leave zeros in any part of it.
fn end_of_whole_lines(contents: [u8]) -> Int {
  last_start = ((contents.strip_suffix("\n") else contents).find_last('\n') else -1) + 1
  is_whole = contents.ends_with("\n") and not contents[last_start..].has(0)
  if is_whole { contents.size } else { last_start }
}

fn id_in(line: [u8]) -> Text? { json.try_decode<Release>(try line.utf8())?.id }

// The text agrees with `start` as far as they both go, and never closes its first brace.
fn is_unfinished_object(text: [u8], start: [u8]) -> Bool {
  var depth = 0, is_quoted = false, is_escaped = false
  for byte in text {
    match byte {
      _ if is_escaped => is_escaped = false
      '\\' => is_escaped = is_quoted
      '"' => is_quoted = not is_quoted
      '{' if not is_quoted => depth += 1
      '}' if not is_quoted => depth -= 1
      else => {}
    }

    if depth == 0 { return false }
  }

  text.starts_with(start) or start.starts_with(text)
}
