// The year as far as the eve of a season, which is what that season is planned on.
import ./dig { Dig }
import ./fence { Fence, parts_before }
import ./weather { Season }
import ./year { Year, earlier_days_stay }

pub type Outlook { dig: Dig, season: Season, pub readonly year: Year }
  claim Year.run(@dig, @year.fences, until: @season.eve()) returns _
  claim @year == Year.run(@dig, @year.fences, until: @season.eve())

pub fn Outlook.new(dig: Dig, fences: [Fence], season: Season) -> Outlook {
  claim result.evening_before(dig, fences, season) is not none

  Outlook { dig, season, year: Year.run(dig, fences, until: season.eve()) }
}

// The day that comes before this season, or else the one when the camp is buried. It's none if the
// outlook doesn't reach that far, or was worked out from other fences in the earlier seasons.
pub fn Outlook.evening_before(self, dig: Dig, fences: [Fence], season: Season) -> Size? {
  // The desert that's planned on is the one that the whole year then has.
  claim if result is some(day) and Year.run(dig, fences) returns whole {
    day == min(90 * Int(season), whole.last_day())
      and day <= @year.last_day()
      and every past in 0..=day { @year.evenings[past] == whole.evenings[past] }
  }

  if dig != @dig or @season.is_before(season) { return none }
  if parts_before(fences, season) != parts_before(@year.fences, season) { return none }
  proof earlier_days_stay(dig, @year.fences, fences, season, @season.eve())
  min(season.eve(), @year.last_day())
}
