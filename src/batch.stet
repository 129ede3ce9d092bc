// Passes over the lines of a batch that earlier runs received.

pub type Skipper { left: Size, skipped: Size = 0 }

pub fn Skipper.new(lines_to_skip: Size) -> Skipper { Skipper { left: lines_to_skip } }

// Call this for each line that isn't blank.
pub fn Skipper.skips_line(edit self) -> Bool {
  if @left == 0 { return false }
  @left -= 1
  @skipped += 1
  if @left == 0 { @log() }
  true
}

// The input may have had fewer lines than were received.
pub fn Skipper.finish(self) {
  if @left > 0 { @log() }
}

fn Skipper.log(self) {
  Log.line("moves: skipped {@skipped} of the batch's lines, which an earlier run received")
}
