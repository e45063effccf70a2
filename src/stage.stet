// Where everything is in the kitchen.
//
// The whole picture is in millimeters, so a height is its own coordinate, and there's no second
// scale to disagree with. Heights go up from the floor, and are negated as they're written out. x
// goes right from the edge of the marked post, so the children stand at negative x.
import ./family { Age, Height, Person, first_age, last_age }
import ./lettering
import ./party { Party }
import ./units

pub const table_height = 640
pub const floor_depth = 130
pub const post_width = 120
pub const beam_height = 90
pub const numeral_width = 42
pub const tag_pitch = 88
pub const tag_font_size = 56

const pair_spacing = 780
const doorway_width = 820
const least_transom = 240  // Above the beam of a door that's given.

pub data Stage {
  left: Int,
  table_x: Int,
  row_x: Int,       // Where the backs of the first pair meet.
  lane_width: Int,  // Each child has a lane on the marked post for their own marks.
  door_left: Int,
  door_right: Int,
  tag_x: Int,
  tag_width: Int,
  right: Int,
  lintel: Int,  // The top of the doorway. The frame goes on up, around a transom.
  frame_top: Int,
  ceiling: Int,
}

// Somebody would walk through the top of any door that's lower than `least`.
pub data DoorTooLow { least: Int }

pub fn DoorTooLow.message(self) -> Text {
  "that's too low for this family, who need {units.in_centimeters(@least)} to get through"
}

// A grown-up who's bent double takes two thirds of their height, and a toddler with a hand in the
// air takes 110% of theirs.
spec fn lets_everyone_through(row: [Person], door: Int) -> Bool {
  every child in row {
    3 * door >= 2 * child.height_at(last_age) and door >= child.height_at(first_age) * 110 / 100
  }
}

// `door` is the height of the family's own doorway. Without it, one is made up.
pub fn Stage.new(party: Party, door: Height? = none) -> Stage {
  // A door is refused just when somebody can't get through it, with the lowest that would do.
  claim fails == (door is some(height) and not lets_everyone_through(party.row, height))
  claim if fails DoorTooLow { least } {
    lets_everyone_through(party.row, least) and not lets_everyone_through(party.row, least - 1)
  }

  // Everyone has a lane of their own on the post, with room for their marks and their name.
  claim if succeeds {
    every place in 0..party.row.size {
      0 <= result.lane_x(place)
        and result.lane_x(place) + 80 <= result.lane_x(place + 1) <= result.door_left
        and every age: Age {
          result.lane_x(place) < result.mark_end(place, age) < result.lane_x(place + 1)
        }
    }
  }

  // Nobody outgrows the post, and the beam is within the frame and above every toddler.
  claim if succeeds {
    every child in party.row {
      every age: Age { child.height_at(age) < result.frame_top }
    }
  }

  claim if succeeds { result.lintel + beam_height < result.frame_top }
  claim if succeeds {
    every child in party.row { child.height_at(first_age) < result.lintel }
  }

  // A door is exactly as high as it was given, and has a transom above its beam.
  claim if succeeds and door is some(height) {
    result.lintel == height and result.frame_top - (height + beam_height) >= 240
  }

  claim if succeeds { result.door_right - result.door_left == 820 }

  doorway = if door is some(height) { own_doorway(party, height) } else { made_up_doorway(party) }
  lay_out(party, doorway)
}

// The frame rises at least `frame_above` over the top of the opening.
data Doorway { lintel: Int, frame_above: Int }

fn own_doorway(party: Party, height: Height) -> Doorway {
  bent_double = (party.tallest_at(last_age) * 2).ceil_div(3)
  least = max(bent_double, room_for_toddlers(party))
  if height < least { fail DoorTooLow { least } }
  Doorway { lintel: height, frame_above: beam_height + least_transom }
}

// It's meant to be too low for the grown-ups, but is never lower than the tallest can stoop.
fn made_up_doorway(party: Party) -> Doorway {
  for_grown_ups = max(party.shortest_at(last_age) * 88 / 100, party.tallest_ever() * 77 / 100)
  Doorway { lintel: max(for_grown_ups, room_for_toddlers(party)), frame_above: 130 }
}

// Toddlers walk through upright, with a hand in the air.
fn room_for_toddlers(party: Party) -> Int { party.tallest_at(first_age) * 110 / 100 }

fn lay_out(party: Party, doorway: Doorway) -> Stage {
  count = party.row.size
  tallest = party.tallest_ever()
  frame_top = max(max(tallest, 1750) + 130, doorway.lintel + doorway.frame_above)
  lane_width = max(80, 300 / count)
  door_left = lane_width * count
  door_right = door_left + doorway_width

  // The first in the row needs room to bend down before their head reaches the doorway.
  row_x = min(-470, door_left - tallest / 2)
  table_x = row_x - (count - 1) / 2 * pair_spacing - if count % 2 == 0 { 830 } else { 620 }

  // The room grows to hold the longest name, and the tallest stack of tags.
  widest_name = party.greatest(place => lettering.width(party.row[place].name, tag_font_size))
  tag_x = door_left + 110
  tag_width = widest_name + 330
  stack = count * tag_pitch
  Stage {
    left: table_x - 520,
    table_x,
    row_x,
    lane_width,
    door_left,
    door_right,
    tag_x,
    tag_width,
    right: max(door_right + post_width + 170, tag_x + tag_width + 40),
    lintel: doorway.lintel,
    frame_top,
    ceiling: max(frame_top + 700, max(tallest + stack / 2, stack) + tag_pitch),
  }
}

// Returns where this child's back meets their partner's.
pub fn Stage.pair_x(self, place: Int) -> Int { @row_x - place / 2 * pair_spacing }

// Returns 1 for a child who faces right, toward the doorframe, and -1 for their partner.
pub fn facing(place: Int) -> F64 {
  if place % 2 == 0 { 1.0 } else { -1.0 }
}

pub fn Stage.lane_x(self, place: Int) -> Int { place * @lane_width }

pub fn Stage.mark_start(self, place: Int) -> Int { @lane_x(place) + 9 }

// A birthday's mark stops short of the next lane, to leave room for its age. A tick between
// birthdays is half as long.
pub fn Stage.mark_end(self, place: Int, age: Age) -> Int {
  full = @lane_x(place + 1) - numeral_width
  if age.is_birthday() { full } else { (@mark_start(place) + full) / 2 }
}
