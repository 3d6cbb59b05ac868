// Contests for the earliest or latest frost, or hot day, of a season.
import ./conditions { Condition }
import ./history { Day, Series, Town, date_of, days_where }
import ./standing { Lineup, Occasion }

pub type Edge = earliest | latest

// A season is a year long. It starts when its kind of day is least likely, so that one winter's
// frosts stay together.
pub table Season | first_month: Int {
  from_january   | 1
  from_july      | 7
}

pub data Race { condition: Condition, edge: Edge, season: Season }

// Returns the four races that a town's day can be entered in.
pub fn races(town: Town, today: Day) -> List<Race> {
  frosts: Season = if is_southern(town.lows, today) { :from_january } else { :from_july }
  heat: Season = if is_southern(town.highs, today) { :from_july } else { :from_january }
  Edge.all.flat_map(edge => [
    Race { condition: :frost, edge, season: frosts },
    Race { condition: :hot, edge, season: heat },
  ])
}

// The files don't say where a station is, but its Julys are colder than its Januaries if it's south
// of the equator.
fn is_southern(temperatures: Series, today: Day) -> Bool {
  july = monthly_mean(temperatures, 7, today) else return false
  january = monthly_mean(temperatures, 1, today) else return false
  july < january
}

fn monthly_mean(temperatures: Series, month: Int, today: Day) -> Int? {
  readings = days_where(temperatures.first, today, day => date_of(day).month == month)
    .filter_map(day => temperatures.at(day))
  if readings.is_empty() { none } else { readings.sum(reading => Int(reading)) / readings.size }
}

// The year in which the day's season began.
pub fn Season.year_of(self, day: Day) -> Int {
  date = date_of(day)
  if date.month < @first_month { date.year - 1 } else { date.year }
}

const places_per_month = 31

// Orders the dates within a season. A date has the same place every year, which a count of days
// wouldn't after 29 February.
fn Season.place_of(self, day: Day) -> Int {
  date = date_of(day)
  (date.month - @first_month).floor_mod(12) * places_per_month + date.day - 1
}

fn Race.score(self, day: Day) -> Int {
  match @edge {
    :earliest => -@season.place_of(day)
    :latest => @season.place_of(day)
  }
}

// Whether a frost on `day` would be as early, or as late, as one today.
pub fn Race.covers(self, day: Day, today: Day) -> Bool { @score(day) >= @score(today) }

// Returns the first or last frost among one season's days. It has no score if there wasn't one.
fn Race.entry(self, town: Town, days: [Day], today: Day) -> Occasion {
  require not days.is_empty()

  // Beating a season shows nothing if none of the days that matter was observed.
  observed = days.filter(day => town.series(@condition.measure).at(day) is not none)
  weight = u16(if observed.any(day => @covers(day, today)) { observed.size } else { 0 })
  best = observed.filter(day => @condition.holds(town, day)).max_by(day => @score(day))
    else return Occasion { first: days[0], last: days[days.size - 1], score: none, weight }
  Occasion { first: best, last: best, score: @score(best), weight }
}

// Returns none unless today is the season's first frost and is in its first half, or is a frost in
// its second half.
pub fn Race.lineup(self, town: Town, today: Day) -> Lineup? {
  is_first_half = @season.place_of(today) < 6 * places_per_month
  if not @condition.holds(town, today) or is_first_half != (@edge is :earliest) { return none }

  var earlier = List<Occasion>()
  history = days_where(town.series(@condition.measure).first, today, _ => true)
  for days in history.chunks_by(day => @season.year_of(day)) {
    if @season.year_of(days[0]) < @season.year_of(today) {
      earlier.push(@entry(town, days, today))
    } else if @edge is :earliest and days.any(day => @condition.holds(town, day)) {
      return none
    }
  }

  score = @score(today)
  Lineup { today: Occasion { first: today, last: today, score }, score, earlier }
}
