// Takes in what an earlier version of the page saved, and what a tab that still has it goes on to
// save.
import json
import ./diary { Diary }
import ./slots

// Holds the earlier diary as it was last taken in. It's in :local too, so a crash sets both back
// alike.
const taken_in_key = "one-feeler-taken-in"

// After a crash, this may run before what the crash took has come back, and write stale twigs. That
// does no harm only because Stet's recovery overrides a write that no player caused. Its docs don't
// promise that, so `justAfterTheEarlierPage` in test/killed-browser.mjs checks it.
task follow {
  restart on slots.earlier_diary.value

  take_in()
}

pub fn take_in() {
  slots.earlier_diary.read_again()
  before = json.try_decode<Diary>(Storage.get(:local, taken_in_key) else "") else Diary()
  after = slots.earlier_diary.value
  if before == after { return }

  // Unless that's noted first, the same twigs would be taken in again, over newer ones.
  if not Storage.set(:local, taken_in_key, json.encode(after)) { return }
  slots.current_diary.change(it => {
    it.take_in(before, after)

    // This isn't a player's move, so it gets a time that's older than any.
    it.force_a_write(Moment.epoch())
  })
}

// A write is what moves unreadable text to "one-feeler.unread", and nothing else writes there now.
task set_aside_unreadable {
  run while slots.earlier_diary.is_unreadable

  var blank = Diary()
  blank.force_a_write(Clock.now())
  slots.earlier_diary.set(blank)
}
