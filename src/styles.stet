// The colors that the screens share.
import extra/tui { Style }
import ./contests { Topic }

pub const plain = Style {}
pub const strong = Style { bold: true }
pub const muted = Style { dim: true }
pub const warning = Style { color: :yellow }

pub table of_topic(topic: Topic) -> Style {
  :heat => Style { color: :red }
  :cold => Style { color: :cyan }
  :rain => Style { color: :green }
}
