// Prints the blocks one over another, to make the whole SVG.
import markup
import random
import ./family { Person }
import ./inks
import ./kitchen
import ./party { Party }
import ./stage { Stage, floor_depth }

const margin = 80

// The seed chooses whatever the family doesn't, such as clothes and the grain of the wood.
pub fn draw(people: [Person], seed: Int) -> Text {
  require people.size > 0

  party = Party(people)
  stage = Stage(party)
  var rng = random.stream(seed, 1)

  x = stage.left - margin
  y = -stage.ceiling - margin
  width = stage.right + margin - x
  height = floor_depth + margin - y
  svg: Html = """
    <svg xmlns='http://www.w3.org/2000/svg' viewBox='{x} {y} {width} {height}'
      font-family='Georgia, Liberation Serif, serif' font-weight='bold'>
    <title>Everyone Is Seven Together</title>
    <rect x='{x}' y='{y}' width='{width}' height='{height}' fill='{inks.paper}'/>
    {kitchen.room(stage, edit rng)}
    {kitchen.flecks(stage, edit rng)}
    </svg>
    """
  svg.xml() + "\n"
}
