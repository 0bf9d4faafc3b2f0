// The year that's on the screen, and the clock that moves it.
import storage
import ./console/policy { Policy }
import ./figures/tally
import ./market/calendar
import ./year { Diary, Seed, Year }

pub table Speed | label: Str | pause: Duration | steps: Int {
  slow          | "1×"       | 400ms           | 1
  brisk         | "4×"       | 100ms           | 1
  fast          | "16×"      | 100ms           | 4
}

// Only the diary is saved, and the year is played again from it.
live saved = storage.slot("offers.diary", Diary {}, on.outside_change: follow_other_tab())

pub var current = Year.replay(@saved.value)
pub var is_playing = false
pub var speed = Speed.slow

// Counts the fresh starts, so that a view can forget what it held of the year before.
pub var attempt = 0

pub live seed = @current.seed
pub live market = @current.world.market
pub live early_winners = @current.early_winners
pub live now = @current.now()
pub live settings = @current.policy()
pub live has_begun = @current.has_begun()
pub live is_over = @current.is_over()

// Until the year has begun, the figures are those of the December before it.
pub live period = if @has_begun { tally.whole_year } else { tally.month(-1) }
pub live totals = @current.tally(@period)
pub live untouched_totals = @current.untouched_tally(@period)

task play {
  run while @is_playing

  loop {
    await sleep(@speed.pause)
    advance_to(@now + @speed.steps * calendar.step)
  }
}

fn advance_to(hour: Int) {
  @current.advance_to(hour)
  if @is_over { @is_playing = false }
  save()
}

fn save() { @saved.set(@current.diary()) }

// Every tab shows the one year, so that none can save an old copy over it. The tab that moved last
// has the clock. A save that's been erased or damaged is no reason to give up the year on screen.
fn follow_other_tab() {
  diary = @saved.found else return
  @is_playing = false

  // Playing the year again from its start would be too slow to keep up with a running clock.
  if @current.leads_to(diary) {
    year.catch_up(edit @current, diary)
  } else {
    @current = Year.replay(diary)
    @attempt += 1
  }
}

pub fn toggle_play() { @is_playing = not @is_playing and not @is_over }

pub fn pause() { @is_playing = false }

pub fn set_speed(chosen: Speed) { @speed = chosen }

pub fn finish_month() { advance_to((calendar.month_of(@now) + 1) * calendar.month) }

pub fn adopt(chosen: Policy) {
  @current.set_policy(chosen)
  save()
}

// The policy carries over, so that it can be refined from one year to the next.
pub fn start_over(market_number: Seed) {
  var fresh = Year(market_number)
  fresh.set_policy(@settings)
  (@current, @is_playing) = (fresh, false)
  @attempt += 1
  save()
}
