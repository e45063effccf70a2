// The pencil, and the marks that it leaves on the doorframe.
import markup
import ./family { Age, Height, Person }
import ./finale { Finale }
import ./geometry { Point }
import ./growing
import ./inks
import ./motion { Timeline, Track }
import ./party { Party, Stop }
import ./stage { Stage, numeral_width }
import ./units { Unit }

// An age is written beside its mark only if no earlier birthday's mark is nearer than this.
const room_for_age = 32

const pencil_length = 293
const rubbing_ticks = 24

// All the pencil lines are printed after all the ink, so that none is painted out.
pub fn draw(party: Party, stage: Stage, finale: Finale, timeline: Timeline, unit: Unit) -> Html {
  var levels = List<Html>(), bands = List<Html>(), leads = List<Html>(), lines = List<Html>()
  for stop in party.stops {
    for nth, place in stop.measured {
      var drawn = Track(:fade, [0.0])
      drawn.change(stop.mark_time(nth), 1, [1.0])
      var level = copy drawn
      level.change(stop.end, 2, [0.0])
      levels.push(level.play(timeline, level_line(party, stage, place, stop.age)))
      leads.push(level.play(timeline, lead_to_string(party, stage, place, stop.age)))

      rubbed = rubbed_out_at(stage, finale, measured_height(party, place, stop.age))
      drawn.change(rubbed, 2, [0.0])

      // A mark can only be pointed at from when it starts to fade in until it has faded out.
      var there = Track(:presence, [0.0])
      there.add(stop.mark_time(nth), [1.0])
      there.add(rubbed + 2, [0.0])
      ink = band(party, stage, place, stop.age, unit)
      line = pencil_line(party, stage, place, stop.age, unit)
      bands.push(there.play(timeline, drawn.play(timeline, ink)))
      lines.push(there.play(timeline, drawn.play(timeline, line)))
    }
  }

  """
    <g fill='none' stroke-linecap='round' font-size='32' text-anchor='middle'>{levels}{bands}{leads}{lines}</g>
    {pencil(party, stage, finale, timeline)}
    """
}

// The eraser works down the whole post while the room is emptiest.
fn rubbed_out_at(stage: Stage, finale: Finale, height: Int) -> Int {
  finale.gone - rubbing_ticks * height / stage.frame_top + 10
}

fn measured_height(party: Party, place: Int, age: Age) -> Height {
  party.row[place].mark_at(age) else panic("the plan only marks those who were measured")
}

// Returns the two ends of a mark.
fn ends(party: Party, stage: Stage, place: Int, age: Age) -> (Point, Point) {
  y = F64(measured_height(party, place, age))
  (Point(F64(stage.mark_start(place)), y), Point(F64(stage.mark_end(place, age)), y))
}

// A mark is a pencil line along a band of its child's ink.
fn band(party: Party, stage: Stage, place: Int, age: Age, unit: Unit) -> Html {
  child = party.row[place]
  height = measured_height(party, place, age)
  (left, right) = ends(party, stage, place, age)
  numeral: Html = if has_numeral(child, age, height) {
    "<text x='{right.x + 23.0}' y='{10 - height}' fill='{inks.key}'>{age.years()}</text>"
  } else {
    ""
  }

  """
    {hover_text(child, age, height, unit)}
    <path id='mark-{place}-{age}' d='M{left.x} {-left.y}L{right.x} {-right.y}'
      stroke='{inks.of_child(place)}' stroke-width='17'/>{numeral}
    """
}

fn pencil_line(party: Party, stage: Stage, place: Int, age: Age, unit: Unit) -> Html {
  (left, right) = ends(party, stage, place, age)
  """
    {hover_text(party.row[place], age, measured_height(party, place, age), unit)}
    <path d='M{left.x} {-left.y}L{right.x} {-right.y}' stroke='{inks.key}' stroke-width='4'/>
    """
}

fn hover_text(child: Person, age: Age, height: Height, unit: Unit) -> Html {
  year = if age.is_birthday() { ", in {child.born.year + age.years()}" } else { "" }
  "<title>{child.name} at {age.years()}{age.and_months()}{year}: {unit.write(height)}</title>"
}

fn has_numeral(child: Person, age: Age, height: Height) -> Bool {
  age.is_birthday() and not child.marks.any(other => {
    other.age.is_birthday() and other.age < age and (height - other.height).abs() < room_for_age
  })
}

// Carries the top of a head across the room to its mark, as a book laid flat on it would.
fn level_line(party: Party, stage: Stage, place: Int, age: Age) -> Html {
  from = (growing.standing(party, stage, place, age).x - 70.0).round()
  (to, _) = ends(party, stage, place, age)
  """
    <path id='level-{place}-{age}' d='M{from} {-to.y}L{to.x} {-to.y}' stroke='{inks.of_child(place)}'
      stroke-width='8' stroke-dasharray='1 17'/>
    <path d='M{from} {-to.y}h140' stroke='{inks.of_child(place)}' stroke-width='8'/>
    """
}

// Carries a mark on from past its numeral to the edge of the post, where its tag's string is tied.
fn lead_to_string(party: Party, stage: Stage, place: Int, age: Age) -> Html {
  (_, from) = ends(party, stage, place, age)
  """
    <path d='M{from.x + F64(numeral_width)} {-from.y}H{stage.door_left}' stroke='{inks.of_child(place)}'
      stroke-width='7' stroke-dasharray='1 17' pointer-events='none'/>
    """
}

fn pencil(party: Party, stage: Stage, finale: Finale, timeline: Timeline) -> Html {
  var tip = Track(:move, hovering(party, stage, party.birthday(1)).numbers())
  var tilt = Track(:turn, [-14.0])
  for stop in party.stops {
    tip.change(stop.growth, 6, hovering(party, stage, stop).numbers())
    if stop.on_tiptoe is not none {
      // It wags at whoever is cheating.
      for nth, degrees in [-40.0, 8.0, -40.0, -14.0] {
        tilt.change(stop.measuring - 10 + 2 * nth, 2, [degrees])
      }
    }

    for nth, place in stop.measured {
      (left, right) = ends(party, stage, place, stop.age)
      travel = if nth == 0 { 3 } else { 1 }
      tip.change(stop.mark_time(nth) - travel, travel, left.numbers())
      tip.add(stop.mark_time(nth) + 1, right.numbers())
    }

    tip.add(stop.marked + 3, hovering(party, stage, stop).numbers())
  }

  // It turns over, rubs out the marks, and keeps out of the way until the toddlers are in.
  rubbing = rubbed_out_at(stage, finale, stage.frame_top)
  tilt.change(rubbing - 5, 5, [-180.0])
  for stroke in 0..rubbing_ticks / 2 {
    height = stage.frame_top - stage.frame_top * 2 * stroke / rubbing_ticks
    over_eraser = Point(F64(stage.door_left * (stroke % 2)), F64(height + pencil_length))
    travel = if stroke == 0 { 5 } else { 2 }
    tip.change(rubbing + 2 * stroke - travel, travel, over_eraser.numbers())
  }

  tip.change(
    rubbing + rubbing_ticks,
    6,
    Point(F64(stage.door_left / 2), F64(stage.frame_top - 60)).numbers(),
  )
  tip.change(finale.end - 10, 8, hovering(party, stage, party.birthday(1)).numbers())
  tilt.change(rubbing + rubbing_ticks, 6, [-14.0])

  block: Html = """
    <g id='pencil' stroke='{inks.key}' stroke-width='6' stroke-linejoin='round'>
    <path d='M0 0L-20-62H20Z' fill='{inks.paper}'/><path d='M0 0L-7-22H7Z' fill='{inks.key}'/>
    <path d='M-20-62V-250H20V-62Z' fill='{inks.gold}'/><path d='M0-62V-250' stroke-width='3'/>
    <path d='M-20-250V-282Q0-304 20-282V-250Z' fill='{inks.red}'/>
    </g>
    """
  tip.play(timeline, tilt.play(timeline, block))
}

// The pencil waits just above the tallest head, where there are no marks for it to hide.
fn hovering(party: Party, stage: Stage, stop: Stop) -> Point {
  Point(F64(stage.door_left / 2), F64(party.tallest_at(stop.age) + 60))
}
