// The year that the player's fences brought, and the day of it that's on show.
import worker
import widgets/toasts
import ./desert { Desert }
import ./expedition
import ./fence { standing_in, tops_of }
import ./findings { progress_of, score }
import ./planning
import ./weather { Season, season_of }
import ./year { Year }

pub table Pace | title: Str | days_a_second: F64 {
  slow         | "Slow"     | 5.0
  steady       | "Steady"   | 15.0
  fast         | "Fast"     | 60.0
}

// The ways of looking at the year.
pub table Lens | title: Str {
  time_lapse   | "Time-lapse"
  plan         | "Plan of the city"
  sand_map     | "Where the sand went"
}

// There's no year while the player is planning.
pub var year: Year? = none
pub var day: Size = 0
pub var is_playing = false
pub var pace = Pace.steady
pub var lens = Lens.time_lapse

pub live is_planning = @year is none and not start.running
pub live last_day = @year?.last_day() else 0
pub live is_over = @year is not none and @day == @last_day
pub live season = if @year is none { planning.season } else { season_of(@day) }
pub live prevailing_wind = expedition.dig.climate.prevailing(@season)

// While the player is planning, the page shows the year as far as their season's eve.
pub live year_shown = @year else planning.outlook.year
pub live day_shown = if @year is none { planning.eve else 0 } else { @day }
pub live rooms_found = @year_shown.rooms_found(@day_shown)

pub live progress = List.filled_by(expedition.dig.rooms.size, room => {
  progress_of(expedition.dig, @year_shown, room, @day_shown)
})

// A season that can be planned shows its own fences, in place of those that stood on its eve.
live is_plan_shown = @year is none and planning.can_change
live season_of_fences = if @is_plan_shown { planning.season } else { season_of(@day_shown) }

// A year keeps the fences that it was run with, even if another tab changes the plan meanwhile.
pub live fences_shown = if @is_plan_shown {
  planning.fences
} else {
  standing_in(@year_shown.fences, @season_of_fences)
}

// The evening that's on show, after up to so many of the ones before it.
pub fn evenings(earlier: Size) -> List<Desert> {
  @year_shown.evenings[max(@day_shown - earlier, 0)..@day_shown + 1]
}

pub fn evening() -> Desert { evenings(0)[0] }

pub fn fence_tops() -> List<u8> {
  tops_of(@fences_shown, @season_of_fences, @year_shown.evenings)
}

pub action start() {
  skip if running

  planning.let_go()
  dig = expedition.dig
  fences = planning.plan.fences
  @year = await worker.run(() => Year.run(dig, fences)) else {
    toasts.show("The winds couldn't be loaded. Check your connection, and try again.", kind: :error)
    return
  }

  @is_playing = true
}

pub fn back_to_planning() {
  start.stop()
  @year = none
  @lens = :time_lapse
  @day = 0
  @is_playing = false
}

pub fn seek(wanted: Int) {
  @is_playing = false
  @day = wanted.clamp(0, @last_day)
}

pub fn play_or_pause() {
  if @is_over { @day = 0 }
  @is_playing = not @is_playing
}

pub fn set_pace(chosen: Pace) { @pace = chosen }

pub fn look_through(chosen: Lens) { @lens = chosen }

pub fn show_season(chosen: Season) {
  if @year is none { planning.choose_season(chosen) } else { seek(chosen.first_day()) }
}

task play {
  run while @is_playing

  var last_frame = await Window.next_frame()
  var days_due = 0.0
  while @day < @last_day {
    now = await Window.next_frame()

    // A hidden tab gets no frames, so a long gap counts as a short one.
    days_due += min(now - last_frame, 250.0) / 1000.0 * @pace.days_a_second
    last_frame = now
    @day += days_due.floor().to_int_clamped(0, @last_day - @day)
    days_due -= days_due.floor()
  }

  @is_playing = false
}

// The score waits for the end, so that the stars don't give away how the year turns out.
task keep_score {
  run while @is_over

  if @year is some(year) { expedition.save_score(score(year), year.fences) }
}
