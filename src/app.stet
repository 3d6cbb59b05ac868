// The state of the interface, and what the presenter can do to it. It knows nothing of the screen.
import text_search
import ./contests { Topic }
import ./findings { Finding }
import ./history { Day, Measure, Town }
import ./ranking { Kinds }
import ./support { Support }
import ./wording

// The state is copied for each key, so whatever is large is Frozen.
pub type App {
  pub readonly towns: List<Frozen<Town>>,
  // The day that's being reported on.
  pub readonly day: Day,
  ranked: List<Frozen<Finding>>,
  // What the list is narrowed to, if anything.
  pub readonly town: Text? = none,
  pub readonly topic: Topic? = none,
  pub readonly kinds: Kinds = :all,
  pub readonly selected: Size = 0,
  pub picker: TownPicker? = none,
  // The claim that's open, if one is.
  pub readonly opened: Frozen<Support>? = none,
  pub selected_rival: Size = 0,
  // What to print once the screen has closed.
  pub readonly chosen_sentence: Text? = none,
}
  // The list is never left over from another day, or from other kinds of claim.
  claim identical(@ranked, rank(@towns, @day, @kinds))
  // The claim that's open is the one that's selected, and so the one that would be printed.
  claim if @opened is some(support) {
    narrowed(@ranked, @town, @topic).get(@selected) is some(finding)
      and support.finding == finding.value
  }

// The state of the dialog that chooses a town.
pub data TownPicker { query: Text = "", selected: Size = 0 }

// The measures that no file has a reading of, for one town.
pub data Unloaded { town: Text, measures: List<Measure> }

pub fn App.new(take towns: List<Frozen<Town>>, day: Day) -> App {
  ranked = rank(towns, day, :all)
  App { towns, day, ranked }
}

fn rank(towns: [Frozen<Town>], day: Day, kinds: Kinds) -> List<Frozen<Finding>> {
  spec findings = ranking.rank(towns, day, kinds)
  claim result.size == findings.size
    and every at, finding in result { identical(finding.value, findings[at]) }

  ranking.rank(towns, day, kinds).map(finding => Frozen.of(finding))
}

// Returns the findings that the narrowing lets through, rarest first.
pub fn App.listed(self) -> List<Frozen<Finding>> {
  claim every at in 1..result.size { result[at - 1].rarity >= result[at].rarity }
  claim every finding in result { ranking.rank(@towns, @day, @kinds).has(finding.value) }
  claim every finding in ranking.rank(@towns, @day, @kinds) {
    (any listed in result { listed.value == finding })
      == ((@town is none or @town == finding.town.name)
        and (@topic is none or @topic == finding.contest.topic()))
  }

  narrowed(@ranked, @town, @topic)
}

fn narrowed(ranked: [Frozen<Finding>], town: Text?, topic: Topic?) -> List<Frozen<Finding>> {
  ranked.filter(finding => {
    is_shown(finding.town.name, town) and (topic is none or topic == finding.contest.topic())
  })
}

fn is_shown(name: Str, town: Text?) -> Bool {
  if town is some(shown) { shown == name } else { true }
}

// Returns none if the list is empty.
pub fn App.selection(self) -> Frozen<Finding>? { @listed().get(@selected) }

pub fn App.select(edit self, row: Size) { (@selected, @opened) = (row, none) }

pub fn App.narrow_to_topic(edit self, topic: Topic?) {
  (@topic, @selected, @opened) = (topic, 0, none)
}

pub fn App.narrow_to_town(edit self, take town: Text?) {
  (@town, @selected, @opened, @picker) = (town, 0, none, none)
}

pub fn App.toggle_months_and_years(edit self) {
  kinds: Kinds = if @kinds is :all { :months_and_years } else { :all }
  (@kinds, @ranked, @selected, @opened) = (kinds, rank(@towns, @day, kinds), 0, none)
}

// Returns the picker's rows, in which none stands for all towns.
pub fn App.town_choices(self, query: Str) -> List<Text?> {
  var choices: List<Text?> = if query.is_empty() { [none] } else { [] }
  for town in @towns {
    if text_search.contains(town.name, query) { choices.push(town.name) }
  }

  choices
}

// A morning broadcast needs yesterday's high.
pub fn App.step_day(edit self, days: Int) {
  day = Day.of(@day + days) else return
  (@day, @ranked, @selected, @opened) = (day, rank(@towns, day, @kinds), 0, none)
}

pub fn App.open(edit self) {
  @opened = @selection().map(finding => Frozen.of(support.gather(finding.value)))
  @selected_rival = 0
}

pub fn App.close(edit self) { @opened = none }

pub fn App.choose(edit self) {
  claim if (old self).selection() is some(finding) {
    @chosen_sentence == wording.sentence(finding.value)
  } else {
    @chosen_sentence is none
  }

  @chosen_sentence = @selection().map(finding => wording.sentence(finding.value))
}

// Returns the towns that lack any of the day's readings, so that an absent claim isn't mistaken for
// ordinary weather.
pub fn App.unreported_towns(self) -> List<Text> {
  @towns
    .filter(town => is_shown(town.name, @town) and town.value.lacks_reading(@day))
    .map(town => town.name)
}

// Returns what the list would be about if it had been loaded. A town with no readings at all is
// left to `unreported_towns`.
pub fn App.unloaded(self) -> List<Unloaded> {
  var unloaded = List<Unloaded>()
  for town in @towns {
    measured = town.value.measured()
    if measured.is_empty() or not is_shown(town.name, @town) { continue }
    measures =
      Measure.all.filter(measure => is_about(@topic, measure) and not measured.has(measure))
    if not measures.is_empty() { unloaded.push(Unloaded { town: town.name, measures }) }
  }

  unloaded
}

fn is_about(topic: Topic?, measure: Measure) -> Bool {
  topic is none or (topic == Topic.rain) == (measure is :rain)
}
