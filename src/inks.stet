// The colors of the print.

pub const paper = "#f7eed8"
pub const key = "#37303a"  // The dark block, which prints outlines and lettering.
pub const wood = "#ecd2a0"
pub const grain = "#c79f62"
pub const indigo = "#35577f"
pub const red = "#d9472f"
pub const gold = "#f6c22e"

// These are light enough to make a third color where two overlap, and neighbors differ the most.
const children: List<Text> = [
  "#f2616a", "#58b0e6", "#eaa91e", "#3db5a2", "#e87fb6", "#8fb23e", "#9484dc", "#f0853c", "#6f93a8",
  "#b9805a",
]

// A family that runs out of inks has more mixed for it, each a golden angle further round the
// wheel.
pub fn of_child(place: Int) -> Text {
  children.get(place) else "hsl({(F64(place) * 137.508).floor_mod(360.0).to_fixed(1)},58%,56%)"
}

expect Set.of(List.filled_by(100, place => of_child(place))).size == 100
