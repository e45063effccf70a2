// The marks that the pencil leaves on the doorframe.
import markup
import ./family { Age, Height, Person }
import ./finale { Finale }
import ./geometry { Point }
import ./growing
import ./inks
import ./motion { Timeline, Track }
import ./party { Party, Stop }
import ./stage { Stage, numeral_width }
import ./units { Unit }

// An age is written beside its mark only if no earlier birthday's mark is nearer than this.
const room_for_age = 32

const fade_out_ticks = 2
pub const rubbing_ticks = 24

// One measurement, as it's put on the post: a pencil line along a band of its child's ink.
pub data PostMark {
  child: read Person,
  place: Int,
  age: Age,
  height: Height,
  head_x: F64,  // Where the child stands to be measured.
  left: Point,
  right: Point,
  start: Int,  // The tick at which the pencil is at its left end.
}

// Returns a stop's marks, in the order in which they're made.
pub fn made_at(party: Party, stage: Stage, stop: Stop) -> List<PostMark> {
  var made = List<PostMark>()
  for nth, place in stop.measured {
    child = party.row[place]
    height = child.mark_at(stop.age) else panic("the plan only marks those who were measured")
    made.push(PostMark {
      child,
      place,
      age: stop.age,
      height,
      head_x: growing.standing(party, stage, place, stop.age).x,
      left: Point(F64(stage.mark_start(place)), F64(height)),
      right: Point(F64(stage.mark_end(place, stop.age)), F64(height)),
      start: stop.mark_time(nth),
    })
  }

  made
}

// All the pencil lines are printed after all the ink, so that none is painted out.
pub fn draw(party: Party, stage: Stage, finale: Finale, timeline: Timeline, unit: Unit) -> Html {
  var levels = List<Html>(), bands = List<Html>(), leads = List<Html>(), lines = List<Html>()
  for stop in party.stops {
    for mark in made_at(party, stage, stop) {
      guide_opacity = mark.opacity_until(stop.end)
      levels.push(guide_opacity.play(timeline, mark.level_line()))
      leads.push(guide_opacity.play(timeline, mark.lead_to_string(stage)))

      rubbed = rubbed_out_at(stage, finale, mark.height)
      mark_opacity = mark.opacity_until(rubbed)
      pointable = mark.pointable_until(rubbed)
      bands.push(pointable.play(timeline, mark_opacity.play(timeline, mark.band(unit))))
      lines.push(pointable.play(timeline, mark_opacity.play(timeline, mark.pencil_line(unit))))
    }
  }

  """
    <g fill='none' stroke-linecap='round' font-size='32' text-anchor='middle'>{levels}{bands}{leads}{lines}</g>
    """
}

// The eraser works down the whole post while the room is emptiest.
pub fn rubbed_out_at(stage: Stage, finale: Finale, height: Int) -> Int {
  finale.gone - rubbing_ticks * height / stage.frame_top + 10
}

// Fades in as the mark is made, and starts to fade out at `end`.
fn PostMark.opacity_until(self, end: Int) -> Track {
  var opacity = Track(:fade, [0.0])
  opacity.change(@start, 1, [1.0])
  opacity.change(end, fade_out_ticks, [0.0])
  opacity
}

// A mark can only be pointed at from when it starts to fade in until it has faded out.
fn PostMark.pointable_until(self, end: Int) -> Track {
  var presence = Track(:presence, [0.0])
  presence.add(@start, [1.0])
  presence.add(end + fade_out_ticks, [0.0])
  presence
}

fn PostMark.ink(self) -> Text { inks.of_child(@place) }

fn PostMark.band(self, unit: Unit) -> Html {
  numeral: Html = if @has_numeral() {
    "<text x='{@right.x + 23.0}' y='{10 - @height}' fill='{inks.key}'>{@age.years()}</text>"
  } else {
    ""
  }

  """
    {@hover_text(unit)}
    <path id='mark-{@place}-{@age}' d='M{@left.x} {-@left.y}L{@right.x} {-@right.y}'
      stroke='{@ink()}' stroke-width='17'/>{numeral}
    """
}

fn PostMark.pencil_line(self, unit: Unit) -> Html {
  """
    {@hover_text(unit)}
    <path d='M{@left.x} {-@left.y}L{@right.x} {-@right.y}' stroke='{inks.key}' stroke-width='4'/>
    """
}

fn PostMark.hover_text(self, unit: Unit) -> Html {
  year = if @age.is_birthday() { ", in {@child.born.year + @age.years()}" } else { "" }
  "<title>{@child.name} at {@age.years()}{@age.and_months()}{year}: {unit.write(@height)}</title>"
}

fn PostMark.has_numeral(self) -> Bool {
  @age.is_birthday() and not @child.marks.any(other => {
    other.age.is_birthday() and other.age < @age and (@height - other.height).abs() < room_for_age
  })
}

// Carries the top of a head across the room to its mark, as a book laid flat on it would.
fn PostMark.level_line(self) -> Html {
  from = (@head_x - 70.0).round()
  """
    <path id='level-{@place}-{@age}' d='M{from} {-@left.y}L{@left.x} {-@left.y}' stroke='{@ink()}'
      stroke-width='8' stroke-dasharray='1 17'/>
    <path d='M{from} {-@left.y}h140' stroke='{@ink()}' stroke-width='8'/>
    """
}

// Carries a mark on from past its numeral to the edge of the post, where its tag's string is tied.
fn PostMark.lead_to_string(self, stage: Stage) -> Html {
  """
    <path d='M{@right.x + F64(numeral_width)} {-@right.y}H{stage.door_left}' stroke='{@ink()}'
      stroke-width='7' stroke-dasharray='1 17' pointer-events='none'/>
    """
}
