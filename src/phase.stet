// How near a run is to its end.
must only panic explicitly

import ./desk

pub shared port Phase = Current { stop_reading, finish, is_reading, is_finished }

pub data Current { step: Step = :reading }

pub type Step = reading | stopping | finished

fn Current.stop_reading(edit self) {
  if @step is :reading { @step = :stopping }
  desk.changed.wake_all()
}

// Call this once no more moves will come.
fn Current.finish(edit self) {
  @step = :finished
  desk.changed.wake_all()
}

fn Current.is_reading(self) -> Bool { @step is :reading }

fn Current.is_finished(self) -> Bool { @step is :finished }

pub fn wait_for_stop() {
  _ = desk.changed.wait_until(forever, () => not Phase.is_reading())
}
