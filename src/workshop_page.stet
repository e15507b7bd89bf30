// Draws the workshop: the hollow as play would start it, the cursor, the verdict and the keys.
import extra/tui { Frame, Run, Style }
import ./grid { Spot }
import ./ink { strong }
import ./scene
import ./terrain
import ./view
import ./workshop { Workshop }
import ./workshop_keys

// What goes below the status. A question takes the place of the last row of keys.
pub data Captions { notice: Text, is_typing: Bool, question: Text? }

pub fn draw(shop: Workshop, captions: Captions, beat: Size, quiet: Style) -> Frame {
  var frame = view.blank_page(quiet)
  frame.append(" Workshop", quiet)
  frame.append("   {shop.draft.name}", strong)
  if shop.has_unsaved_changes() {
    view.put_top_right(edit frame, "unsaved changes", strong)
  } else {
    view.put_top_right(edit frame, "no changes", quiet)
  }

  var log = scene.draw(shop.preview.start, beat: beat)
  draw_cursor(edit log, shop.cursor)
  frame.put_frame(0, 1, log)
  frame.put_row(1, terrain.height + 1, status(shop, quiet))
  frame.put(1, terrain.height + 2, captions.notice, strong)
  if captions.is_typing {
    view.put_last_row(edit frame, view.key_row(workshop_keys.typing, quiet), captions.question)
  } else {
    frame.put_row(1, terrain.height + 3, view.key_row(workshop_keys.changing, quiet))
    view.put_last_row(edit frame, view.key_row(workshop_keys.other, quiet), captions.question)
  }

  frame
}

// No tube or marker is drawn in these four cells, so the cursor hides nothing.
fn draw_cursor(edit frame: Frame, spot: Spot) {
  (column, row) = terrain.cell_of(spot)
  for (across, down, corner) in [(-2, -1, "╔"), (2, -1, "╗"), (-2, 1, "╚"), (2, 1, "╝")] {
    frame.put(column + across, row + down, corner, ink.colored(scene.forecast_color))
  }
}

fn verdict(shop: Workshop) -> Run {
  if shop.preview.flaw is some(flaw) { return Run { text: flaw.message, style: view.alarm } }

  moves = shop.draft.solution else return Run { text: "Not won yet." }
  Run { text: "Won in {moves.size} turns.", style: view.cheer }
}

fn status(shop: Workshop, quiet: Style) -> List<Run> {
  [
    Run { text: "Body ", style: quiet },
    Run { text: "{shop.draft.layout.body}".pad_end(6), style: strong },
    verdict(shop),
  ]
}
