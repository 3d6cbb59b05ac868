// The place on each screen for the sentence. Part of one could be read out without its caveat, so
// this holds all of it or none.
import extra/term_ui as ui
import extra/tui { Run }

// The frame's border and padding, on both sides.
const frame_columns = 4
const frame_rows = 2

// The lines are wrapped here, so that those which are measured are the ones that are drawn.
pub type OnAir { lines: List<List<Run>>, has_frame: Bool }

pub fn OnAir.blank() -> OnAir { OnAir { lines: [], has_frame: false } }

// Frames the sentence if it fits in that much room, and otherwise asks for more.
pub fn OnAir.new(sentence: Str, columns: Size, rows: Int) -> OnAir {
  if columns > frame_columns {
    width = columns - frame_columns
    framed = OnAir { lines: wrap(sentence, width), has_frame: true }

    // A character can be wider than a whole line.
    if framed.height() <= rows and framed.lines.all(line => tui.row_width(line) <= width) {
      return framed
    }
  }

  OnAir { lines: wrap("Enlarge the window", columns), has_frame: false }
}

fn wrap(text: Str, columns: Size) -> List<List<Run>> {
  var lines = tui.wrap([Run { text }], columns)
  for edit line in lines { tui.trim_row_end(edit line) }
  lines
}

pub fn OnAir.height(self) -> Size {
  @lines.size + if @has_frame { frame_rows } else { 0 }
}

pub fn OnAir.show(self) {
  if @has_frame {
    ui.panel("On air", height: :fixed(@height()), padding: (1, 0), () => @show_lines())
  } else {
    @show_lines()
  }
}

fn OnAir.show_lines(self) {
  for line in @lines { ui.styled_text(line, wraps: false) }
}
