// The state of the interface, and what the presenter can do to it. It knows nothing of the screen.
import ./history { Day, Town }

// The state is copied for each key, so whatever is large is Frozen.
pub type App { pub readonly towns: Frozen<List<Town>>, pub readonly day: Day }

pub fn App.new(take towns: List<Town>, day: Day) -> App { App { towns: Frozen.of(towns), day } }
