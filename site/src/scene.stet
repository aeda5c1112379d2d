// What the page shows of the dig. That's the replay's day while the player is watching, and until
// then the evening that the chosen season is planned on. Views read it from here, so that they
// needn't ask which.
import ./desert { Desert }
import ./expedition
import ./fence { standing_in, tops_of }
import ./findings { progress_of }
import ./planning
import ./replay
import ./weather { Season, season_of }

pub live year = replay.year else planning.outlook.year

live known_day = if replay.phase == :watching { some(replay.day) } else { planning.day_planned_on }

// There's nothing to show until a season's desert has been worked out.
pub live is_blank = @known_day is none
pub live day = @known_day else 0

pub live season = if replay.phase == :watching { season_of(@day) } else { planning.season }
pub live prevailing_wind = expedition.dig.climate.prevailing(@season)
pub live rooms_found = @year.rooms_found(@day)

pub live progress = List.filled_by(expedition.dig.rooms.size, room => {
  progress_of(expedition.dig, @year, room, @day)
})

// A season that's ready to plan shows its own fences. Any other evening shows those that its year
// was run with, even if another tab has changed the plan since.
pub live (fences, season_of_fences) = if replay.phase != :watching and planning.is_ready {
  (planning.fences, planning.season)
} else {
  (standing_in(@year.fences, season_of(@day)), season_of(@day))
}

pub live can_change_fences = replay.phase == :planning and planning.is_ready

// The evening that's on show, after up to so many of the ones before it.
pub fn evenings(earlier: Size) -> List<Desert> { @year.evenings[max(@day - earlier, 0)..@day + 1] }

pub fn evening() -> Desert { evenings(0)[0] }

pub fn fence_tops() -> List<u8> { tops_of(@fences, @season_of_fences, @year.evenings) }

pub fn show_season(chosen: Season) {
  match replay.phase {
    :planning | :starting => planning.choose_season(chosen)
    :watching => replay.seek(chosen.first_day())
  }
}
