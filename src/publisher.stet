// Freezes each cutoff's set when its time comes.
import tasks
import server/rules
import ./schedule { Schedule }
import ./state { database }
import ./stations { Network }

// The longest that it sleeps, so that it soon notices a clock that's been set, or a mended disk.
const max_sleep = 30s

// Runs until it's canceled.
pub fn run(network: Network, schedule: Schedule) {
  loop {
    next_freeze = schedule.latest_due(Clock.now()) + schedule.interval + schedule.wait
    publish_all_due(network, schedule)
    if tasks.sleep(min(next_freeze - Clock.now(), max_sleep)) is not :woke { return }
  }
}

// A failure is logged, and the next call tries again.
pub fn publish_all_due(network: Network, schedule: Schedule) {
  loop {
    // Reading the reports and saving the set in one change leaves no gap in which a report could be
    // acknowledged as on time and still be left out.
    published = tasks.isolated(() => {
      database.change(
        rules.no_caller(),
        (state, tx) => state.publish_next(network, schedule, tx.now),
      )
    }) catch e {
      Log.line("can't publish a set: {e}")
      return
    }

    cutoff = published else return
    Log.line("published the set for {cutoff}")
  }
}
