// Lets one firmware connection be the link at a time. After a link ends, the next can't begin until
// the bays have been sent to discharge. The chassis may have lost power meanwhile, and an old order
// for power enable would then draw a spark.
import logging
import tasks
import ./engine

const retry_delay = 200ms
const max_save_wait = 5s
const was_lost = tasks.Notify.new()
const was_freed = tasks.Notify.new()

// A link is `lost` from when it ends until that's on disk.
type State = free | up | lost

pub type Slot { state: State = :free }
  claim every method except [mark_free] {
    if @state is :free { old @state is :free }
  }

pub shared port Link = Slot { occupy, mark_lost, mark_free, is_up, is_lost }

// However the firmware's connection ends, even in a panic, this is dropped and the cleanup runs.
pub unique type Occupant {} cleanup Link.mark_lost()

pub fn new() -> Slot { Slot {} }

fn Slot.occupy(edit self) -> Occupant? {
  claim (result is not none) == (old @state is :free)
  claim @state is not :free

  if @state is not :free { return none }
  @state = :up
  Occupant {}
}

fn Slot.mark_lost(edit self) {
  @state = :lost
  was_lost.wake_all()
}

fn Slot.mark_free(edit self) {
  @state = :free
  was_freed.wake_all()
}

fn Slot.is_up(self) -> Bool { @state is :up }

fn Slot.is_lost(self) -> Bool { @state is :lost }

// If a link has ended, waits until that's on disk. Returns false if it still isn't.
pub fn wait_for_loss_to_be_saved() -> Bool {
  was_freed.wait_until(max_save_wait, () => not Link.is_lost())
}

// Runs in the background until the server stops.
pub fn discharge_after_each_loss() {
  while not tasks.is_canceled() and was_lost.wait_until(forever, () => Link.is_lost()) {
    logging.warn("the firmware link ended")
    while not save_loss_and_free() {
      if tasks.sleep(retry_delay) is not :woke { return }
    }
  }
}

fn save_loss_and_free() -> Bool {
  claim before Link.mark_free() { engine.execute(command: :lose_link) returned _ }

  engine.execute(:lose_link, "link_lost") catch _ { return false }
  Link.mark_free()
  true
}
