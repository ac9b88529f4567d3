// The comic's inks. style.css has the same three colors for the forces.
import ../rules/props { Force }

pub const ink = "#2b1b2f"
pub const white = "#fffdf7"
pub const cream = "#fff0cf"
pub const red = "#e2413a"
pub const orange = "#ff8a2b"
pub const gold = "#ffc633"
pub const green = "#4cb84f"
pub const teal = "#22b3a4"
pub const sky = "#9adcf5"
pub const blue = "#3679d6"
pub const purple = "#8e56d6"
pub const pink = "#ffa3b8"
pub const brown = "#b9783f"
pub const gray = "#aab3cb"

pub table force_color(force: Force) -> Str {
  :push   => "#c9480a"
  :fright => "#7d35c4"
  :bounce => "#077d6b"
}
