// Draws the workshop: the hollow as play would start it, the cursor, the verdict and the keys.
import extra/tui { Frame, Run, Style }
import ./grid { Spot }
import ./ink { alarm, cheer, strong }
import ./scene
import ./screen
import ./terrain
import ./workshop { Workshop }
import ./workshop_keys

// What goes below the status. A question takes the place of the last row of keys.
pub data Captions { notice: Text, is_typing: Bool, question: Text? }

pub fn draw(shop: Workshop, captions: Captions, beat: Size, quiet: Style) -> Frame {
  var frame = screen.blank_page(quiet)
  frame.append(" Workshop", quiet)
  frame.append("   {shop.draft.name}", strong)
  if shop.has_unsaved_changes() {
    screen.put_top_right(edit frame, "unsaved changes", strong)
  } else {
    screen.put_top_right(edit frame, "no changes", quiet)
  }

  var log = scene.draw(shop.preview.start, beat: beat)
  draw_cursor(edit log, shop.cursor)
  frame.put_frame(0, screen.log_row, log)
  frame.put_row(1, screen.status_row, status(shop, quiet))
  frame.put(1, screen.message_row, captions.notice, strong)
  if not captions.is_typing {
    frame.put_row(1, screen.last_row - 1, screen.key_row(workshop_keys.changing, quiet))
  }

  keys = if captions.is_typing { workshop_keys.typing } else { workshop_keys.other }
  screen.put_last_row(edit frame, screen.key_row(keys, quiet), captions.question)
  frame
}

// No tube or marker is drawn in these four cells, so the cursor hides nothing.
fn draw_cursor(edit frame: Frame, spot: Spot) {
  (column, row) = terrain.cell_of(spot)
  for (across, down, corner) in [(-2, -1, "╔"), (2, -1, "╗"), (-2, 1, "╚"), (2, 1, "╝")] {
    frame.put(column + across, row + down, corner, ink.colored(scene.forecast_color))
  }
}

fn verdict(shop: Workshop) -> Run {
  if shop.preview.flaw is some(flaw) { return Run { text: flaw.message, style: alarm } }

  moves = shop.draft.solution else return Run { text: "Not won yet." }
  Run { text: "Won in {moves.size} turns.", style: cheer }
}

fn status(shop: Workshop, quiet: Style) -> List<Run> {
  [
    Run { text: "Body ", style: quiet },
    Run { text: "{shop.draft.layout.body}".pad_end(6), style: strong },
    verdict(shop),
  ]
}
