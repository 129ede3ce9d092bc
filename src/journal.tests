import system { FakeDisk }

with Fs, Disk, FileInfo, FileControl = FakeDisk.new()

const file = "held/moves.state"

fn write_journal(records: [Text]) {
  var journal = Journal.open("held")
  journal.start_over(records[0])
  for record in records[1..] { journal.add(record) }
}

fn read_journal() -> List<Text> {
  Journal.open("held").read().map(record => record.utf8_lossy())
}

test "records are read back, and starting over leaves nothing else in the folder" {
  expect read_journal() == []
  write_journal(["first", "", "third"])
  expect read_journal() == ["first", "", "third"]

  io.save("held/moves.state.new", "left by a kill")
  write_journal(["again"])
  expect read_journal() == ["again"] and io.list_names("held") == ["moves.state"]
}

test "only the owner can read the folder and its file" {
  if each(true, false) { io.make_folders("held") }
  write_journal(["first", "second"])
  expect file_details.metadata("held", true)?.mode == 0o700
  expect file_details.metadata("held/moves.state", true)?.mode == 0o600
}

test "a folder has one user at a time" {
  first = Journal.open("held")
  expect Journal.open("held") fails Refusal.in_use
  _ = take first
  expect read_journal() == []
}

test "someone else's folder or file is refused, but a worker's folder may have other things" {
  Fs.files["held/letter"] = []
  expect read_journal() fails Refusal.not_ours
  expect Journal.open("held/letter") fails Refusal.not_a_folder

  write_journal(["first"])
  expect read_journal() == ["first"] and io.exists("held/letter")
}

test "a record isn't added to a file that has been removed" {
  var journal = Journal.open("held")
  journal.start_over("first")
  io.remove("held/moves.state")
  expect journal.add("second") fails io.Error { reason: :missing, .. }
}

test "a power cut at any point loses at most the record that was being written" {
  Disk.power_loss_after = each(0..30)
  long = "x".repeat(1500)
  stages: List<List<Text>> = [[], ["a"], ["a", long], ["a", long, "c"], ["d"], ["d", "e"]]
  var done = 0
  {
    var journal = Journal.open("held")
    for stage in stages[1..] {
      if stage.size == 1 {
        journal.start_over(stage[0])
      } else {
        journal.add(stage[stage.size - 1])
      }

      done += 1
    }
  } catch _ {}

  Disk.restart(each(0..10))
  expect stages[done..].first_items(2).has(read_journal())
}

test "a file that's cut short anywhere is refused" {
  write_journal(each<List<Text>>(["first"], ["first", "second", "third"]))
  whole = copy Fs.files[file]
  for size in 0..whole.size {
    Fs.files[file] = copy whole[..size]
    expect read_journal() fails Refusal.damaged
  }
}

test "a changed byte is refused, unless it's in a mark that was rewritten" {
  records = each<List<Text>>(["first"], ["first", "second", "third"])
  write_journal(records)
  whole = copy Fs.files[file]
  for at in 0..whole.size {
    Fs.files[file] = whole
    Fs.files[file][at] ^= 1
    if records.size > 1 and title.size <= at < title.size + mark_size {
      expect read_journal() == records
    } else {
      expect read_journal() fails Refusal.damaged
    }
  }
}

test "what follows the last record is dropped, even a record of an older file" (noise: List<u8>) {
  write_journal(["older", "stale"])
  older = copy Fs.files[file]
  write_journal(["first"])
  size = Fs.files[file].size
  tail = each<List<u8>>(noise, copy older[size..])
  Fs.files[file].extend(tail)
  expect read_journal() == ["first"]
}
