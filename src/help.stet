// The pages that explain the game and the workshop.
import extra/term_ui as ui
import extra/tui { Color, Run, Style }
import ./ink
import ./scene { Look }
import ./terrain

pub type Topic = play(hollow_count: Int) | workshop

pub type Choice = close | quit

// Returns what the reader chose, if they've just pressed a key for that. A dialog takes every key,
// so nothing changes behind it.
pub fn show(topic: Topic, has_color: Bool) -> Choice? {
  var choice: Choice? = none
  title = if topic == :workshop { "The workshop" } else { "How to play" }
  ui.dialog("help", title, width: :fixed(72), () => {
    match topic {
      :play(hollow_count) => explain_play(hollow_count, has_color)
      :workshop => explain_workshop()
    }

    ui.label("")
    ui.label("Press Esc to go back.", style: ink.quiet(has_color))
    if ui.is_pressed(:escape) or ui.is_pressed(:char('?')) { choice = :close }
    if ui.is_pressed(:char('q')) { choice = :quit }
  })

  choice
}

fn entry(glyphs: Str, style: Style, meaning: Str) {
  ui.styled_text([Run { text: glyphs, style }, Run { text: "  {meaning}" }])
}

// A marker as it lies in the log. Without color, its shape alone is the sample.
fn marker(color: Color, has_color: Bool) -> Style {
  Style { color, background: terrain.wood_color, bold: has_color }
}

fn last_keys(hollow_count: Int) -> Text {
  if hollow_count == 1 {
    "u undoes, r restarts, and q quits."
  } else {
    "u undoes, r restarts, 1 to {hollow_count} pick a hollow, and q quits."
  }
}

fn explain_play(hollow_count: Int, has_color: Bool) {
  ui.text(
    "In each hollow of the log, reach the moss and then get home. After every step, the mold "
      + "thickens the tubes that carry food between oat flakes, and withdraws the rest. "
      + "It has only so much body, so a long network is a thin one."
  )
  ui.label("")
  entry(" Ж ", scene.springtail_style, "You, a springtail.")
  entry(
    "(●)",
    marker(scene.flake_color, has_color),
    "An oat flake. Space lifts it, or sets one down on wood.",
  )
  entry("♣♣♣", marker(scene.moss_color, has_color), "The moss.")
  entry("[⌂]", marker(scene.home_color, has_color), "Home.")
  ui.styled_text([
    Run { text: "┄┄", style: Look.thread.style(terrain.chasm_color) },
    Run { text: "─", style: Look.thin.style(terrain.chasm_color) },
    Run { text: "  A tube that's too thin to bear you." },
  ])
  entry("━━━", Look.bridge.style(:usual), "A bridge.")
  entry(
    "╍3╍",
    Look.fading.style(:usual),
    "A fading bridge. You have to be off it within that many turns.",
  )
  entry("   ", Style {}, "With a little food it lingers, and with enough it recovers.")
  ui.label("")
  ui.label("Arrows, wasd or hjkl walk, and . or z waits a turn.")
  ui.label("With Shift you run, until a flake, home, the moss or a dead end.")
  ui.label("A fading bridge can cut a run short. One undo takes a run back.")
  ui.label("f forecasts the mold. Press it again to see what Space would do.")
  ui.label(last_keys(hollow_count))
}

fn key(keys: Str, meaning: Str) { entry(keys.pad_end(8), ink.strong, meaning) }

fn explain_workshop() {
  ui.text(
    "Make a hollow, and win it to show that it's fair. The game plays a saved file once it has no "
      + "flaw and a solution. Your shortest win is the solution, until the map or the body changes."
  )
  ui.label("")
  key("←↑↓→", "Move the cursor. So do wasd and hjkl.")
  key("# ~ . o", "Paint bark, chasm, wood or one of up to 12 flakes.")
  key("H M", "Move home or the moss to the cursor.")
  key("+ -", "Give the mold 5 more units of body, or 5 fewer.")
  key("t", "Type the name and the hint. Tab goes between them.")
  key("Enter", "Try the hollow, if it has no flaw. Esc comes back.")
  key("", "An unwon try goes on, if the map and body are the same.")
  key("u", "Take back a change or a new solution.")
  key("Ctrl-S", "Save, even from a try. Nothing else writes the file.")
  key("q", "Quit, after asking.")
  ui.label("")
  ui.text(
    "It's a flaw if bark cuts off any part, if the mold never rests, if a bridge starts out "
      + "fading, or if she needn't move a flake."
  )
}
