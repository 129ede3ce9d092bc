import system { FakeDisk, FakeStdin, FakeStdout }

with Fs, Disk, FileInfo, FileControl = FakeDisk.new(), Stdout = FakeStdout.new()

fn line_for(id: Str) -> Text {
  release = Release { id, people: 2, moves: 2, min_age: 0, max_age: 4, origin: [], destination: [] }
  "{json.encode(release)}\n"
}

fn publish(lines: Str) {
  with Stdin = FakeStdin.new(copy lines.bytes) { run("feed") }
}

fn publish_until_power_cut(lines: Str) {
  changes = each(0..=16)
  Disk.power_loss_after = changes
  publish(lines) catch _ { expect changes < 16 }  // So no change was left out.
  Disk.restart(each(0..16))
}

test "wherever the power is cut, the next run carries on, and the feed has each group once" {
  // The disk saves or loses each block of 512 bytes by itself. The first group ends near the end of
  // one, and it may have lost its line ending, or be followed by a torn line.
  first = line_for("a".repeat(each(470, 511, 512, 513) - line_for("").size))
  Fs.files["feed"] = copy each(first, first.trim(), first + line_for("torn")[..60]).bytes
  io.sync("feed")
  io.sync_parent("feed")

  later = line_for("b") + line_for("c")
  publish_until_power_cut(later)

  publish(later)
  expect io.read_text("feed") == first + later
}

test "a power cut can't damage what a killed publisher left unsynced, once a group follows it" {
  first = line_for("a")
  io.save("feed", first)
  left = line_for("b".repeat(each(1, 600)))
  io.open_to_write("feed").add(left)

  publish_until_power_cut(line_for("c".repeat(600)))

  publish(line_for("d"))
  expect io.read_text("feed").starts_with(first)
}
