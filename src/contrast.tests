// How well text stands out on a black terminal and on a white one, by the WCAG ratio.
import colors
import extra/tui { Color, Style }

type Rgb = (u8, u8, u8)

const black: Rgb = (0, 0, 0)
const white: Rgb = (255, 255, 255)

// The steps of each channel in the cube that's most of a terminal's 256 colors.
const cube_levels: [u8; 6] = [0, 95, 135, 175, 215, 255]

// This is none for the first 16 colors, which each terminal chooses for itself.
fn rgb_of(color: Color, usual: Rgb) -> Rgb? {
  match color {
    :usual => usual
    :rgb(red, green, blue) => (red, green, blue)
    :numbered(number) if number >= 232 => {
      gray = 8 + 10 * (number - 232)
      (gray, gray, gray)
    }
    :numbered(number) if number >= 16 => {
      at = number - 16
      (cube_levels[at / 36], cube_levels[at / 6 % 6], cube_levels[at % 6])
    }
    else => none
  }
}

fn light(level: u8) -> F64 { colors.srgb_to_linear(F64(level) / 255.0) }

fn luminance(color: Rgb) -> F64 {
  (red, green, blue) = color
  0.2126 * light(red) + 0.7152 * light(green) + 0.0722 * light(blue)
}

fn ratio_on(style: Style, own_text: Rgb, own_background: Rgb) -> F64? {
  text = luminance(try rgb_of(style.color, own_text))
  behind = luminance(try rgb_of(style.background, own_background))
  (max(text, behind) + 0.05) / (min(text, behind) + 0.05)
}

// Whether this style's colors are sure to reach the ratio on both terminals.
pub fn reaches(style: Style, ratio: F64) -> Bool {
  [ratio_on(style, white, black), ratio_on(style, black, white)].all(
    found => found is some(known) and known >= ratio
  )
}

test "the ratios are the published ones" {
  expect reaches(Style {}, 20.99) and not reaches(Style {}, 21.01)

  // #767676 is the palest gray that passes on white, and #757575 is the darkest that does on black.
  expect reaches(Style { color: :numbered(243) }, 4.5)
  expect not reaches(Style { color: :rgb(119, 119, 119) }, 4.5)
  expect not reaches(Style { color: :rgb(116, 116, 116) }, 4.5)

  // Pure blue has 8.59 to 1 against white.
  blue_on_white = Style { color: :numbered(21), background: :numbered(231) }
  expect reaches(blue_on_white, 8.59) and not reaches(blue_on_white, 8.6)
  expect not reaches(Style { color: :cyan }, 1.0)
}
