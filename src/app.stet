// The state of the interface, and what the presenter can do to it. It knows nothing of the screen.
import ./history { Day, Town, Units }

// The state is copied for each key, so whatever is large is Frozen.
pub type App {
  pub readonly towns: Frozen<List<Town>>,
  pub readonly units: Units,
  pub readonly day: Day,
}

pub fn App.new(take towns: List<Town>, units: Units, day: Day) -> App {
  App { towns: Frozen.of(towns), units, day }
}
