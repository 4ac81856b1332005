// How lessons and marked words look.
import colors
import math { tau }
import extra/tui { Style }
import ./needs { Need }

pub const plain = Style {}
pub const strong = Style { bold: true }
pub const muted = Style { dim: true }
pub const warning = Style { color: :red, bold: true }

// Steps of the golden ratio keep nearby lessons far apart in hue, and those that come close, 5 or 8
// lessons apart, differ in lightness. The reds are left out, since they mean that no lesson is
// enough.
pub fn lesson_color(lesson: Int) -> tui.Color {
  steps = F64(lesson) * 0.618034
  hue = tau * (0.18 + 0.75 * (steps - steps.floor()))
  color = colors.oklab(0.62 + 0.07 * F64(lesson % 3), 0.14 * hue.cos(), 0.14 * hue.sin())
  :rgb(color.red(), color.green(), color.blue())
}

// The color is that of the lesson that's needed. A mark is reverse video, which shows without
// color.
pub fn need_style(need: Need, lesson: Int) -> Style {
  color: tui.Color = match need {
    :lesson(number) => lesson_color(number)
    :untaught => :red
  }

  Style { color, reverse: not need.is_met_by(lesson) }
}
