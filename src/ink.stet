// The styles of the text outside the log, which has to be readable on a dark or a light terminal.
import extra/term_ui as ui
import extra/tui { Color, Style }
import ./scene
import ./terrain

pub const strong = Style { bold: true }

// Dim text can be too pale on white, so it's kept for the screen that has no color.
pub fn quiet(has_color: Bool) -> Style { Style { dim: not has_color } }

// The game's colors are all bright, so they need a dark background of their own.
pub fn colored(color: Color, bold: Bool = true) -> Style {
  Style { color, background: terrain.chasm_color, bold }
}

pub const alarm = colored(scene.Look.fading.color)
pub const cheer = colored(scene.moss_color)

// The help's title is drawn in the style of its border, which would otherwise be a pale cyan.
pub const theme = ui.Theme { focus: strong }
