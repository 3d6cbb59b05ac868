// The state of the interface, and what the presenter can do to it. It knows nothing of the screen.
import ./findings { Finding }
import ./history { Day, Town }
import ./ranking
import ./wording

// The state is copied for each key, so whatever is large is Frozen.
pub type App {
  pub readonly towns: List<Frozen<Town>>,
  // The day that's being reported on.
  pub readonly day: Day,
  // The computer's date.
  pub readonly today: Day,
  pub readonly listed: List<Frozen<Finding>>,
  pub selected: Size = 0,
  // What to print once the screen has closed.
  pub readonly chosen_sentence: Text? = none,
}

pub fn App.new(take towns: List<Frozen<Town>>, day: Day, today: Day) -> App {
  listed = ranking.rank(towns, day).map(finding => Frozen.of(finding))
  App { towns, day, today, listed }
}

// Returns none if the list is empty.
pub fn App.selection(self) -> Frozen<Finding>? { @listed.get(@selected) }

pub fn App.choose(edit self) {
  @chosen_sentence = @selection().map(finding => wording.sentence(finding.value))
}

// Returns the towns that lack any of the day's readings that they normally have, so that an absent
// claim isn't mistaken for ordinary weather.
pub fn App.unreported_towns(self) -> List<Text> {
  @towns.filter(town => town.value.lacks_reading(@day)).map(town => town.name)
}
