// The page that explains the game.
import extra/term_ui as ui
import extra/tui { Color, Run, Style }
import ./ink
import ./scene { Look }
import ./terrain

fn entry(glyphs: Str, style: Style, meaning: Str) {
  ui.styled_text([Run { text: glyphs, style }, Run { text: "  {meaning}" }])
}

// A marker as it lies in the log. Without color, its shape alone is the sample.
fn marker(color: Color, has_color: Bool) -> Style {
  Style { color, background: terrain.wood_color, bold: has_color }
}

fn last_keys(hollow_count: Int) -> Text {
  if hollow_count == 1 {
    "u undoes, r restarts, and q quits."
  } else {
    "u undoes, r restarts, 1 to {hollow_count} pick a hollow, and q quits."
  }
}

pub fn show(hollow_count: Int, has_color: Bool) {
  ui.text(
    "In each hollow of the log, reach the moss and then get home. After every step, the mold "
      + "thickens the tubes that carry food between oat flakes, and withdraws the rest. "
      + "It has only so much body, so a long network is a thin one."
  )
  ui.label("")
  entry(" Ж ", scene.springtail_style, "You, a springtail.")
  entry(
    "(●)",
    marker(scene.flake_color, has_color),
    "An oat flake. Space lifts it, or sets one down on wood.",
  )
  entry("♣♣♣", marker(scene.moss_color, has_color), "The moss.")
  entry("[⌂]", marker(scene.home_color, has_color), "Home.")
  ui.styled_text([
    Run { text: "┄┄", style: Look.thread.style(terrain.chasm_color) },
    Run { text: "─", style: Look.thin.style(terrain.chasm_color) },
    Run { text: "  A tube that's too thin to bear you." },
  ])
  entry("━━━", Look.bridge.style(:usual), "A bridge.")
  entry(
    "╍3╍",
    Look.fading.style(:usual),
    "A fading bridge. You have to be off it within that many turns.",
  )
  entry("   ", Style {}, "With a little food it lingers, and with enough it recovers.")
  ui.label("")
  ui.label("Arrows, WASD or HJKL walk, and . or z waits a turn.")
  ui.label("f forecasts the mold. Press it again to see what Space would do.")
  ui.label(last_keys(hollow_count))
  ui.label("")
  ui.label("Press Esc to go back.", style: ink.quiet(has_color))
}
