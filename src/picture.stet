// Prints the blocks one over another, to make the whole SVG.
import markup
import random
import ./cake
import ./crown
import ./family { Person, last_age }
import ./figure
import ./growing
import ./inks
import ./kitchen
import ./marks
import ./motion { Timeline }
import ./names
import ./party { Party, tick_ms }
import ./stage { Stage, floor_depth }
import ./trimmings { captions_depth }
import ./wardrobe

const margin = 80

// The seed chooses whatever the family doesn't, such as clothes and the grain of the wood.
pub fn draw(people: [Person], seed: Int) -> Text {
  require people.size > 0

  party = Party(people)
  stage = Stage(party)
  timeline = Timeline {
    ticks: party.birthday(last_age).end + 10,
    tick_ms,
    poster: party.birthday(7).end - 1,
  }

  var rng = random.stream(seed, 1)

  poses = List.filled_by(party.row.size, place => {
    List.filled_by(timeline.ticks, tick => growing.pose(party, place, tick))
  })

  var figures = List<Html>()
  for place, look in wardrobe.looks(party.row, edit rng) {
    figures.push(figure.draw("child-{place}", inks.of_child(place), look, poses[place], timeline))
  }

  x = stage.left - margin
  y = -stage.ceiling - margin
  width = stage.right + margin - x
  height = floor_depth + captions_depth + margin - y
  svg: Html = """
    <svg xmlns='http://www.w3.org/2000/svg' viewBox='{x} {y} {width} {height}'
      font-family='Georgia, Liberation Serif, serif' font-weight='bold'>
    <title>Everyone Is Seven Together</title>
    <rect x='{x}' y='{y}' width='{width}' height='{height}' fill='{inks.paper}'/>
    {kitchen.room(stage, edit rng)}
    {trimmings.garlands(party, stage, timeline, edit rng)}
    {trimmings.headline(party, stage, timeline)}
    {trimmings.captions(party, timeline)}
    {cake.draw(party, stage, timeline)}
    {names.lanes(party, stage)}
    {marks.draw(party, stage, timeline)}
    {figures}
    {crown.draw(party, stage, poses, timeline)}
    {kitchen.flecks(stage, edit rng)}
    {names.tags(party, stage, timeline)}
    </svg>
    """
  svg.xml() + "\n"
}
