// Lets one firmware connection be the link at a time. After a link ends, the next can't begin until
// the bays have been sent to discharge. The chassis may have lost power meanwhile, and an old order
// for power enable would then draw a spark. Any fault that the link couldn't save is saved with its
// end, as unsaved.stet tells.
import logging
import tasks
import ./bay { Bay, Event }
import ./engine
import ./unsaved { Unsaved }

const retry_delay = 200ms
const max_save_wait = 5s
const was_lost = tasks.Notify.new()
const was_freed = tasks.Notify.new()

// A link is `lost` from when it ends until that's on disk.
type State = free | up | lost

pub type Slot { state: State = :free, unsaved: Unsaved = Unsaved {} }
  claim every method except [mark_free] {
    if @state is :free { old @state is :free }
  }

pub shared port Link = Slot {
  occupy,
  add_unsaved,
  set_bays_before_failed_save,
  unsaved_reports,
  mark_lost,
  mark_free,
  is_up,
  is_lost,
}

// However the firmware's connection ends, even in a panic, this is dropped and the cleanup runs.
pub unique type Occupant {} cleanup Link.mark_lost()

pub fn new() -> Slot { Slot {} }

fn Slot.occupy(edit self, name: Str) -> Occupant? {
  claim (result is not none) == (old @state is :free)
  claim @state is not :free

  if @state is not :free { return none }
  @state = :up
  @unsaved.sender = name
  Occupant {}
}

fn Slot.add_unsaved(edit self, take events: List<(Int, Event)>) { @unsaved.events.append(events) }

fn Slot.set_bays_before_failed_save(edit self, take bays: List<Bay>) {
  @unsaved.bays_before_failed_save = bays
}

fn Slot.unsaved_reports(self) -> Unsaved { @unsaved }

fn Slot.mark_lost(edit self) {
  @state = :lost
  was_lost.wake_all()
}

fn Slot.mark_free(edit self) {
  self = Slot {}
  was_freed.wake_all()
}

fn Slot.is_up(self) -> Bool { @state is :up }

fn Slot.is_lost(self) -> Bool { @state is :lost }

// If a link has ended, waits until that's on disk. Returns false if it still isn't.
pub fn wait_for_loss_to_be_saved() -> Bool {
  was_freed.wait_until(max_save_wait, () => not Link.is_lost())
}

// Runs in the background until the server stops.
pub fn discharge_after_each_loss() {
  while not tasks.is_canceled() and was_lost.wait_until(forever, () => Link.is_lost()) {
    logging.warn("the firmware link ended")
    reports = Link.unsaved_reports()
    while not save_loss_and_free(reports) {
      if tasks.sleep(retry_delay) is not :woke { return }
    }
  }
}

fn save_loss_and_free(reports: Unsaved) -> Bool {
  claim before Link.mark_free() {
    any engine.save(command, _) returned _ { command is :lose_link(_) }
  }

  (faults, shown_by) = reports.find_faults() catch _ { return false }
  engine.lose_link(faults, shown_by, reports.sender) catch _ { return false }
  Link.mark_free()
  true
}
