// Gives the page an InnLeftAlone for the winds that are being played, worked out off its thread.
import worker
import ./game
import ./inn_left_alone { InnLeftAlone }
import ./rules/margin { of_book }

// Working out a season takes seconds, and this says when to begin. It's a port so that a test can
// make the figures late, or do without them.
pub port SpareTime {
  wait() within forever -> free | busy
}

// Someone who's leafing through the winds shouldn't start a worker at each press.
pub data AfterAMoment {}

pub AfterAMoment is SpareTime {
  fn wait(self) -> SpareTime.wait {
    await sleep(200ms)
    :free
  }
}

var latest: InnLeftAlone? = none

// This is none until it's ready, and is never an earlier season's.
pub live inn = if @latest?.number == game.season_number { @latest } else { none }
pub live stars = @inn.map(it => it.stars())

// The player's margin, over the guests who have signed so far.
pub live margin = @inn.map(it => of_book(game.entries, it.departures))

task keep_up {
  restart on game.season_number

  @latest = await work_out(game.season_number)
}

// A worker can't start while its script won't load, as when the network is down, so this tries
// again.
pub fn work_out(number: Int) -> InnLeftAlone {
  loop {
    is_free = await SpareTime.wait() == :free
    if is_free and await worker.run(() => InnLeftAlone(number)) is some(played) { return played }
    await sleep(5s)
  }
}
