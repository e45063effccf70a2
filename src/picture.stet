// Prints the blocks one over another, to make the whole SVG.
import markup
import random
import ./cake
import ./crown
import ./family { Height, Person }
import ./figure
import ./finale { Finale, Role }
import ./growing
import ./inks
import ./kitchen
import ./marks
import ./motion { Timeline, Track }
import ./names
import ./party { Party, tick_ms }
import ./pencil
import ./stage { Stage, floor_depth }
import ./trimmings
import ./units { Unit }
import ./wardrobe { Look }

const margin = 80

// The seed chooses whatever the family doesn't, such as clothes and the grain of the wood.
pub fn draw(people: [Person], seed: Int, unit: Unit = :centimeters, door: Height? = none) -> Text {
  require people.size > 0

  party = Party(people)
  stage = Stage(party, door)
  finale = Finale(party, stage)
  timeline = Timeline { ticks: finale.end, tick_ms, poster: party.birthday(7).end - 1 }
  var rng = random.stream(seed, 1)

  poses = List.filled_by(party.row.size, place => {
    List.filled_by(timeline.ticks, tick => {
      if tick < finale.start {
        growing.pose(party, stage, place, tick)
      } else {
        finale.roles[place].child(stage, tick)
      }
    })
  })

  var figures = List<Html>()
  for place, look in wardrobe.looks(party.row, edit rng) {
    figures.push(figure.draw("child-{place}", inks.of_child(place), look, poses[place], timeline))
    figures.push(leader(place, look, finale.roles[place], stage, timeline))
  }

  x = stage.left - margin
  y = -stage.ceiling - margin
  width = stage.right + margin - x
  height = floor_depth + trimmings.captions_depth(party) + margin - y
  svg: Html = """
    <svg xmlns='http://www.w3.org/2000/svg' viewBox='{x} {y} {width} {height}'
      font-family='Georgia, Liberation Serif, serif' font-weight='bold'>
    <title>Everyone Is Seven Together</title>
    <rect x='{x}' y='{y}' width='{width}' height='{height}' fill='{inks.paper}'/>
    {kitchen.room(stage, edit rng)}
    {trimmings.garlands(party, stage, timeline, edit rng)}
    {trimmings.headline(party, stage, finale, timeline)}
    {trimmings.captions(party, stage, finale, timeline)}
    {cake.draw(party, stage, finale, timeline)}
    {names.lanes(party, stage)}
    {marks.draw(party, stage, finale, timeline, unit)}
    {pencil.draw(party, stage, finale, timeline)}
    <clipPath id='this-side'><rect x='{stage.left}' y='{y}' width='{stage.door_right - stage.left}' height='{height}'/></clipPath>
    <g clip-path='url(#this-side)' style='mix-blend-mode:multiply' pointer-events='none'>{figures}</g>
    {crown.draw(party, stage, finale, poses, timeline)}
    {kitchen.flecks(stage, edit rng)}
    {names.tags(party, stage, finale, timeline, unit)}
    </svg>
    """
  svg.xml() + "\n"
}

// The grown-up who leads a toddler in is switched off while they go back to wait behind the wall.
fn leader(place: Int, look: Look, role: Role, stage: Stage, timeline: Timeline) -> Html {
  waiting = role.waiting(stage)
  onstage = List.filled_by(timeline.ticks, tick => role.leader(stage, tick))
  shown = Track.sampled(timeline, :switch, tick => {
    [if onstage[tick] is not none and onstage[tick + 1] is not none { 1.0 } else { 0.0 }]
  })

  poses = onstage.map(pose => pose else waiting)
  shown.play(timeline, figure.draw("leader-{place}", inks.of_child(place), look, poses, timeline))
}
