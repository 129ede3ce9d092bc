// These tests run the stand-in publisher on a disk that loses power in the middle of a write.
import io
import system { FakeDisk, FakeStdin, FakeStdout }
import ./publisher { release_line }

with Fs, Disk, FileInfo, FileControl = FakeDisk.new(), Stdout = FakeStdout.new()

fn publish(lines: Str) {
  with Stdin = FakeStdin.new(copy lines.bytes) { publisher.run("feed") }
}

fn publish_until_power_cut(lines: Str) {
  changes = each(0..=16)
  Disk.power_loss_after = changes
  publish(lines) catch _ { expect changes < 16 }  // So no change was left out.
  Disk.restart(each(0..16))
}

test "wherever the power is cut, the next run carries on, and the feed has each group once" {
  // The disk saves or loses each block of 512 bytes by itself. The first group ends near the end of
  // one, and it may have lost its line ending, or be followed by a torn line.
  first = release_line("a".repeat(each(470, 511, 512, 513) - release_line("").size))
  Fs.files["feed"] = copy each(first, first.trim(), first + release_line("torn")[..60]).bytes
  io.sync("feed")
  io.sync_parent("feed")

  later = release_line("b") + release_line("c")
  publish_until_power_cut(later)

  publish(later)
  expect io.read_text("feed") == first + later
}

test "a power cut can't damage what a killed publisher left unsynced, once a group follows it" {
  first = release_line("a")
  io.save("feed", first)
  left = release_line("b".repeat(each(1, 600)))
  io.open_to_write("feed").add(left)

  publish_until_power_cut(release_line("c".repeat(600)))

  publish(release_line("d"))
  expect io.read_text("feed").starts_with(first)
}
