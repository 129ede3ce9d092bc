// The worker does three things at once: it takes reports in, watches their deadlines, and publishes
// groups.
import json
import sockets
import tasks
import uuid
import ./desk { Desk }
import ./group { Acknowledgment, Release }
import ./helper { Helper }
import ./intake
import ./ledger { Tally }
import ./planner { Policy }

pub data Settings {
  policy: Policy,
  intake: intake.Settings,
  publisher: helper.Settings,
  patience: Duration,
  grace: Duration,
}

pub data Outcome { tally: Tally, was_input_readable: Bool }

// The publisher went too long without acknowledging a group. Failing cancels the other tasks.
data PublisherDown {}

// One request to stop may come as several signals, if a shell or a wrapper passes it on.
const echo_time = 500ms

pub fn run(settings: Settings) -> Outcome {
  // The claims of these functions can't be gone around.
  claim never uses Helper.ask except [deliver, intake.look_up]
  claim never uses deliver except [publish_groups]
  claim never uses Desk.acknowledge except [publish_groups]
  claim never uses Desk.resolve except [intake.resolve]

  with Desk = desk.State.new(settings.policy) {
    (was_input_readable, _, _) = sockets.receive_signals([:int, :term, :hup], signals => {
      tasks.race(() => work(settings), () => stop_on_signal(signals, settings.grace), log_progress)
    })

    Outcome { tally: Desk.final_tally(), was_input_readable }
  }
}

// Returns whether the input could be read.
fn work(settings: Settings) -> Bool {
  var was_input_readable = true
  _ = tasks.all(
    () => {
      was_input_readable = intake.run(settings.intake)
      Desk.drain(Clock.monotonic())
    },
    watch_deadlines,
    () => publish_groups(settings.publisher, settings.patience),
  ) catch PublisherDown(_) {
    Log.line("moves: giving up, since a group wasn't acknowledged in {settings.patience}")
  }

  was_input_readable
}

// The first signal starts the drain. This returns when it's time to cut the drain short.
fn stop_on_signal(signals: sockets.SignalQueue, grace: Duration) {
  if signals.next() is none { return }
  asked_at = Clock.monotonic()
  Log.line("moves: draining for up to {grace}; another Ctrl-C or SIGTERM stops at once")
  Desk.stop_reading()
  tasks.limit_waits(grace, () => {
    while signals.next() is some(signal) {
      // A hangup says that the terminal is gone, and not that anyone is in a hurry.
      if signal is not :hup and Clock.monotonic() - asked_at > echo_time { break }
    }
  })
}

fn log_progress() {
  while tasks.sleep(1m) is :woke {
    desk.Progress { received, published, withheld } = Desk.progress()
    Log.line("moves: {received} received, {published} published, {withheld} withheld")
  }
}

fn watch_deadlines() {
  while not Desk.is_drained() and not tasks.is_canceled() {
    due = Desk.next_due()
    time_left = due.map(time => time - Clock.monotonic()) else forever
    _ = desk.changed.wait_until(time_left, () => Desk.is_drained() or Desk.next_due() != due)
    Desk.advance(Clock.monotonic())
  }
}

fn publish_groups(settings: helper.Settings, patience: Duration) {
  // Only the ledger's groups are sent, and none counts as published before it's acknowledged.
  claim before deliver(_, outgoing) { last Desk.send returned some(outgoing) }
  claim before Desk.acknowledge(acknowledged) { last deliver returned some(acknowledged) }

  var publisher = Helper.new(settings)
  while desk.changed.wait_until(forever, () => Desk.has_groups() or Desk.is_drained()) {
    if tasks.is_canceled() { break }

    // A random id can't collide with another run's, and says nothing about the order of arrival.
    release = Desk.send("{uuid.v4(Random.bytes(16))}") else break
    ack = tasks.limit_waits(patience, () => deliver(edit publisher, release))
    if ack is some(id) {
      if not Desk.acknowledge(id) { panic("only this task sends groups") }
    } else if not tasks.is_canceled() {
      fail PublisherDown {}
    }
  }

  publisher.finish()
}

// Returns the id that the publisher acknowledged.
fn deliver(edit publisher: Helper, release: Release) -> Text? {
  claim before Helper.ask<Text>(_, question, _) { question == json.encode(release) }
  claim if result is some(id) {
    id == release.id
      and any json.try_decode<Acknowledgment>(_) returned some(answer) { answer.ack == id }
  }

  publisher.ask(json.encode(release), line => {
    Acknowledgment { ack } = try json.try_decode<Acknowledgment>(try line.utf8())
    if ack == release.id { ack } else { none }
  })
}
