// Starting the seasons, and playing back the year that they bring.
import worker
import widgets/toasts
import ./expedition
import ./findings { score }
import ./planning
import ./year { Year }

pub table Pace | title: Str | days_a_second: F64 {
  slow         | "Slow"     | 5.0
  steady       | "Steady"   | 15.0
  fast         | "Fast"     | 60.0
}

// The ways of looking at the year.
pub table Lens | title: Str {
  time_lapse   | "Time-lapse"
  plan         | "Plan of the city"
  sand_map     | "Where the sand went"
}

// What the player is doing. `starting` is the wait while the year is worked out, when the page
// still shows the plan but nothing can change it.
pub type Phase = planning | starting | watching

pub var year: Year? = none
pub var day: Size = 0
pub var is_playing = false
pub var pace = Pace.steady
pub var lens = Lens.time_lapse

pub live phase = match @year {
  some(_) => Phase.watching
  none => if start.running { Phase.starting } else { Phase.planning }
}

live last_day = @year?.last_day() else 0
pub live is_over = @phase == :watching and @day == @last_day

pub action start() {
  skip if running

  planning.let_go()
  dig = expedition.dig
  fences = planning.plan.fences
  @year = await worker.run(() => Year.run(dig, fences)) else {
    toasts.show("The winds couldn't be loaded. Check your connection, and try again.", kind: :error)
    return
  }

  @is_playing = true
}

pub fn back_to_planning() {
  start.stop()
  @year = none
  @lens = :time_lapse
  @day = 0
  @is_playing = false
}

pub fn seek(wanted: Int) {
  @is_playing = false
  @day = wanted.clamp(0, @last_day)
}

pub fn play_or_pause() {
  if @is_over { @day = 0 }
  @is_playing = not @is_playing
}

pub fn set_pace(chosen: Pace) { @pace = chosen }

pub fn look_through(chosen: Lens) { @lens = chosen }

task play {
  run while @is_playing

  var last_frame = await Window.next_frame()
  var days_due = 0.0
  while @day < @last_day {
    now = await Window.next_frame()

    // A hidden tab gets no frames, so a long gap counts as a short one.
    days_due += min(now - last_frame, 250.0) / 1000.0 * @pace.days_a_second
    last_frame = now
    @day += days_due.floor().to_int_clamped(0, @last_day - @day)
    days_due -= days_due.floor()
  }

  @is_playing = false
}

// The score waits for the end, so that the stars don't give away how the year turns out.
task keep_score {
  run while @is_over

  if @year is some(year) { expedition.save_score(score(year), year.fences) }
}
