expect [0, 1, 90, 91, 270, 271, 360].map(day => Int(season_of(day))) == [0, 0, 0, 1, 2, 3, 3]

test "most days bring their season's wind, and the rest are close to it" (climate: Climate) {
  var usual_days = 0
  for day in 1..=days_in_year {
    usual = climate.winds[(day - 1) / 90]
    wind = climate.wind_on(day)
    expect [-1, 0, 1].any(eighths => wind.heading == usual.heading.turned(eighths))
    expect (wind.strength - usual.strength).abs() <= 12
    if wind.heading == usual.heading { usual_days += 1 }
  }

  expect days_in_year / 2 < usual_days < days_in_year
}

expect [0, 34, 35, 54, 55, 69, 70, 100].map(strength => force_of(strength))
  == ["Light", "Light", "Steady", "Steady", "Strong", "Strong", "Fierce", "Fierce"]
