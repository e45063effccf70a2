// The pencil, which makes the marks at each stop, and rubs them all out in the finale.
import markup
import ./finale { Finale }
import ./geometry { Point }
import ./inks
import ./marks { rubbing_ticks }
import ./motion { Timeline, Track }
import ./party { Party, Stop }
import ./stage { Stage }

const pencil_length = 293
const writing_tilt = -14.0

data Pencil { tip: Track, tilt: Track }

pub fn draw(party: Party, stage: Stage, finale: Finale, timeline: Timeline) -> Html {
  ready = hovering(party, stage, party.birthday(1)).numbers()
  var pencil = Pencil { tip: Track(:move, ready), tilt: Track(:turn, [writing_tilt]) }
  for stop in party.stops { pencil.measure(party, stage, stop) }
  pencil.rub_out(stage, finale)
  pencil.tip.change(finale.end - 10, 8, ready)

  block: Html = """
    <g id='pencil' stroke='{inks.key}' stroke-width='6' stroke-linejoin='round'>
    <path d='M0 0L-20-62H20Z' fill='{inks.paper}'/><path d='M0 0L-7-22H7Z' fill='{inks.key}'/>
    <path d='M-20-62V-250H20V-62Z' fill='{inks.gold}'/><path d='M0-62V-250' stroke-width='3'/>
    <path d='M-20-250V-282Q0-304 20-282V-250Z' fill='{inks.red}'/>
    </g>
    """
  pencil.tip.play(timeline, pencil.tilt.play(timeline, block))
}

// The pencil waits just above the tallest head, where there are no marks for it to hide.
fn hovering(party: Party, stage: Stage, stop: Stop) -> Point {
  Point(F64(stage.door_left / 2), F64(party.tallest_at(stop.age) + 60))
}

fn Pencil.measure(edit self, party: Party, stage: Stage, stop: Stop) {
  above = hovering(party, stage, stop).numbers()
  @tip.change(stop.growth, 6, above)
  if stop.on_tiptoe is not none {
    // It wags at whoever is cheating.
    for nth, degrees in [-40.0, 8.0, -40.0, writing_tilt] {
      @tilt.change(stop.measuring - 10 + 2 * nth, 2, [degrees])
    }
  }

  for nth, mark in marks.made_at(party, stage, stop) {
    travel = if nth == 0 { 3 } else { 1 }
    @tip.change(mark.start - travel, travel, mark.left.numbers())
    @tip.add(mark.start + 1, mark.right.numbers())
  }

  @tip.add(stop.marked + 3, above)
}

// It turns over, rubs out the marks, and keeps out of the way until the toddlers are in.
fn Pencil.rub_out(edit self, stage: Stage, finale: Finale) {
  start = marks.rubbed_out_at(stage, finale, stage.frame_top)
  @tilt.change(start - 5, 5, [-180.0])
  for stroke in 0..rubbing_ticks / 2 {
    height = stage.frame_top - stage.frame_top * 2 * stroke / rubbing_ticks
    over_eraser = Point(F64(stage.door_left * (stroke % 2)), F64(height + pencil_length))
    travel = if stroke == 0 { 5 } else { 2 }
    @tip.change(start + 2 * stroke - travel, travel, over_eraser.numbers())
  }

  out_of_the_way = Point(F64(stage.door_left / 2), F64(stage.frame_top - 60))
  @tip.change(start + rubbing_ticks, 6, out_of_the_way.numbers())
  @tilt.change(start + rubbing_ticks, 6, [writing_tilt])
}
