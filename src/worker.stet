// The worker does three things at once: it takes reports in, watches their deadlines, and publishes
// groups. If it has a folder, it also saves what happens.
import json
import sockets
import tasks
import uuid
import ./desk { Desk }
import ./group { Acknowledgment, Release }
import ./helper { Helper }
import ./intake { Leftovers }
import ./keeper { Keeper, NotSaved }
import ./kept { BatchName }
import ./limits { Limits }
import ./phase { Phase }
import ./planner { Policy }
import ./resolvers
import ./saves { Saves }
import ./startup
import ./tally { Tally }
import ./top

pub data Settings {
  limits: Limits,
  resolver: helper.Settings,
  resolvers: Size,
  publisher: helper.Settings,
  patience: Duration,
  grace: Duration,
  folder: Path?,
  batch: BatchName?,
  drains_at_end: Bool,  // A worker with no folder drains however it stops.
}

// These have to wait for the run's policy, since a folder may remember the deadline.
fn Settings.for_intake(self, policy: Policy, leftovers: Leftovers) -> intake.Settings {
  intake.Settings {
    resolver: @resolver,
    resolvers: @resolvers,
    time_to_look_up: min(@patience, policy.deadline),
    time_to_stop: @grace / 2,  // The other half is kept for publishing.
    leftovers,
  }
}

// The tally covers every run on the folder, and `had_fault` only this one.
pub data Outcome { tally: Tally, had_fault: Bool }

// The publisher went too long without acknowledging a group. Failing cancels the other tasks.
data PublisherDown {}

// One request to stop may come as several signals, if a shell or a wrapper passes it on.
const echo_time = 500ms

pub fn run(settings: Settings) -> Outcome {
  // The claims of these functions can't be gone around.
  claim never uses Helper.ask except [deliver, resolvers.look_up]
  claim never uses deliver except [publish_groups]
  claim never uses Desk.acknowledge except [publish_groups]
  claim never uses Desk.resolve except [resolvers.resolve]
  claim never uses Desk.end_top except [top.read]

  sockets.receive_signals([:int, :term, :hup], signals => {
    with Phase = phase.Current {}, Saves = saves.Waiters {} {
      if settings.folder is some(folder) {
        run_on_folder(settings, signals, folder)
      } else {
        run_in_memory(settings, signals)
      }
    }
  })
}

fn run_in_memory(settings: Settings, signals: sockets.SignalQueue) -> Outcome {
  policy = settings.limits.policy()
  intake_settings = settings.for_intake(policy, Leftovers {})
  with Desk = desk.State.new(policy) {
    outcome(work_until_stopped(settings, intake_settings, signals), earlier_faults: 0)
  }
}

fn run_on_folder(settings: Settings, signals: sockets.SignalQueue, folder: Path) -> Outcome {
  (opened, state, policy) = startup.resume(folder, settings.limits, settings.batch)
  var saver = opened
  leftovers = Leftovers {
    lookups: saver.kept.resolving,
    lines_to_skip: saver.kept.lines_of_batch(),
  }

  intake_settings = settings.for_intake(policy, leftovers)
  earlier_faults = saver.kept.withheld.faults()
  with Desk = take state {
    saver.save_all()
    (failure, was_input_readable) = tasks.race(
      () => save_until_canceled(edit saver),
      () => work_until_stopped(settings, intake_settings, signals),
    )
    if failure is some(not_saved) { fail not_saved }
    saver.save_all()
    outcome(was_input_readable, earlier_faults)
  }
}

fn save_until_canceled(edit saver: Keeper) -> NotSaved? {
  saver.run() catch e { return e }
  none
}

fn outcome(was_input_readable: Bool, earlier_faults: Int) -> Outcome {
  tally = Desk.final_tally()
  has_lost_any = tally.withheld_because.counts().faults() > earlier_faults
  had_fault = not was_input_readable or has_lost_any or tally.unconfirmed is not none
  Outcome { tally, had_fault }
}

// Returns whether the input could be read.
fn work_until_stopped(
  settings: Settings,
  intake_settings: intake.Settings,
  signals: sockets.SignalQueue,
) -> Bool {
  (was_input_readable, _, _) = tasks.race(
    () => work(settings, intake_settings),
    () => stop_on_signal(signals, settings.grace),
    log_progress,
  )
  was_input_readable
}

fn work(settings: Settings, intake_settings: intake.Settings) -> Bool {
  var was_input_readable = true
  _ = tasks.all(
    () => {
      was_input_readable = intake.run(intake_settings)
      has_ended = was_input_readable and Phase.is_reading() and not tasks.is_canceled()
      should_drain = not Desk.is_kept() or (settings.drains_at_end and has_ended)
      if should_drain { Desk.drain(Clock.monotonic()) }
      Phase.finish()
    },
    watch_deadlines,
    () => publish_groups(settings.publisher, settings.patience),
  ) catch PublisherDown(_) {
    Log.line("moves: giving up, since a group wasn't acknowledged in {settings.patience}")
  }

  was_input_readable
}

// The first signal stops the reading. This returns when it's time to cut the rest short.
fn stop_on_signal(signals: sockets.SignalQueue, grace: Duration) {
  if signals.next() is none { return }
  asked_at = Clock.monotonic()
  activity: LogLine = if Desk.is_kept() { "finishing" } else { "draining" }
  Log.line("moves: {activity} for up to {grace}; another Ctrl-C or SIGTERM stops at once")
  Phase.stop_reading()
  tasks.limit_waits(grace, () => {
    while signals.next() is some(signal) {
      // A hangup says that the terminal is gone, and not that anyone is in a hurry.
      if signal is not :hup and Clock.monotonic() - asked_at > echo_time { break }
    }
  })
}

fn log_progress() {
  while tasks.sleep(1m) is :woke {
    desk.Progress { received, published, withheld } = Desk.progress()
    Log.line("moves: {received} received, {published} published, {withheld} withheld")
  }
}

fn is_done() -> Bool { Phase.is_finished() and not Desk.has_group_to_send() }

fn watch_deadlines() {
  loop {
    due = Desk.next_due()
    time_left = due.map(time => time - Clock.monotonic()) else forever
    _ = desk.changed.wait_until(time_left, () => is_done() or Desk.next_due() != due)

    // A group that formed after this would have nobody to send it.
    if is_done() or tasks.is_canceled() { return }
    Desk.advance(Clock.monotonic())
  }
}

fn publish_groups(settings: helper.Settings, patience: Duration) {
  // Only the ledger's groups are sent, and none counts as published before it's acknowledged.
  claim before deliver(_, outgoing) { last Desk.send returned some(outgoing) }
  claim before deliver(_, _) {
    after Desk.send returned _ { saves.wait_until_group_is_saved returned true }
  }

  claim before Desk.acknowledge(acknowledged) { last deliver returned some(acknowledged) }

  var publisher = Helper.new(settings)
  while desk.changed.wait_until(forever, () => Desk.has_group_to_send() or is_done()) {
    if tasks.is_canceled() { break }

    // A random id can't collide with another run's, and says nothing about the order of arrival.
    release = Desk.send("{uuid.v4(Random.bytes(16))}") else break
    if not saves.wait_until_group_is_saved() { break }
    ack = tasks.limit_waits(patience, () => deliver(edit publisher, release))
    if ack is some(id) {
      if not Desk.acknowledge(id) { panic("only this task sends groups") }
    } else if not tasks.is_canceled() {
      fail PublisherDown {}
    }
  }

  publisher.finish()
}

// Returns the id that the publisher acknowledged.
fn deliver(edit publisher: Helper, release: Release) -> Text? {
  claim before Helper.ask<Text>(_, question, _) { question == json.encode(release) }
  claim if result is some(id) {
    id == release.id
      and any json.try_decode<Acknowledgment>(_) returned some(answer) { answer.ack == id }
  }

  publisher.ask(json.encode(release), line => {
    Acknowledgment { ack } = try json.try_decode<Acknowledgment>(try line.utf8())
    if ack == release.id { ack } else { none }
  })
}
