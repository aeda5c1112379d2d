// The calendar, and each day's wind.
import json { Json }
import ./dice { Dice, Percent }
import ./grid { Heading }

pub const days_in_season = 90
pub const days_in_year = 4 * days_in_season

// Day 0 is the evening before spring, and the wind blows from day 1.
pub type Day = Int where 0 <= it <= days_in_year

pub table Season | title: Str {
  spring         | "Spring"
  summer         | "Summer"
  autumn         | "Autumn"
  winter         | "Winter"
}

pub Season is Json

// A wind's strength is its chance of lifting a slab from each open spot in a day.
pub data Wind { heading: Heading, strength: Percent }

// The prevailing wind of each season, and the seed of all of a site's luck.
pub data Climate { winds: [Wind; 4], seed: u32 }

// The wind veers each way on this share of days.
const veering_chance = 12

pub fn season_of(day: Day) -> Season { Season.all[max(day - 1, 0) / days_in_season] }

pub fn Season.first_day(self) -> Day { @eve() + 1 }

pub fn Season.is_before(self, other: Season) -> Bool { Int(self) < Int(other) }

pub fn Season.previous(self) -> Season {
  require self != :spring

  Season.all[Int(self) - 1]
}

// The day before the season begins.
pub fn Season.eve(self) -> Day { Int(self) * days_in_season }

pub fn Climate.prevailing(self, season: Season) -> Wind { @winds[Int(season)] }

// Seeds the dice that the sand is moved by on this day.
pub fn Climate.luck_on(self, day: Day) -> u32 {
  var dice = Dice(@seed, day)
  dice.next()
}

pub fn Climate.wind_on(self, day: Day) -> Wind {
  // It's never far from its season's, and each season has 90 days.
  spec seasonal = @winds[max(day - 1, 0) / 90]
  claim result.heading.is_close_to(seasonal.heading)
  claim (result.strength - seasonal.strength).abs() <= 12

  usual = @prevailing(season_of(day))
  var dice = Dice(~@seed, day)
  heading = veer(usual.heading, veering_chance, edit dice)
  gusting = dice.roll() / 4 - 12
  Wind { heading, strength: (usual.strength + gusting).clamp(0, 100) }
}

// Turns an eighth of a circle to the left or to the right, each with this chance.
pub fn veer(heading: Heading, chance: Percent, edit dice: Dice) -> Heading {
  claim result.is_close_to(heading)

  roll = dice.roll()
  if roll >= 2 * chance { return heading }
  heading.turned(if roll < chance { -1 } else { 1 })
}

// As in "Strong west wind".
pub fn Wind.description(self) -> Text { "{force_of(@strength)} {@heading.source} wind" }

table force_of(strength: Percent) -> Str {
  0..=34  => "Light"
  35..=54 => "Steady"
  55..=69 => "Strong"
  else    => "Fierce"
}
