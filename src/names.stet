// Says whose mark is whose: a tag for each child beside the newest marks, and a name in each lane.
import markup
import ./family { Age, Person }
import ./finale { Finale }
import ./inks
import ./lettering
import ./motion { Timeline, Track }
import ./party { Party, Stop }
import ./stage { Stage, tag_font_size, tag_pitch }
import ./units { Unit }

const half_tag = tag_pitch / 2 - 5
const lane_font_size = 46

// A tag hangs at `middle`, as near to the child's `height` as the others let it.
data Tag { place: Int, height: Int, middle: Int }

// Returns a tag for everyone, from the shortest up.
fn tags_at(party: Party, stop: Stop) -> List<Tag> {
  // Everyone has one tag, and it's for their own height.
  claim result.size == party.row.size
  claim every place in 0..party.row.size { result.any(tag => tag.place == place) }
  claim every tag in result {
    0 <= tag.place < party.row.size and tag.height == party.row[tag.place].height_at(stop.age)
  }

  // There's a gap under each tag, and a taller child's hangs higher, so no strings cross.
  claim every tag in result { tag.middle > half_tag }
  claim every nth in 1..result.size {
    result[nth].middle - half_tag > result[nth - 1].middle + half_tag
      and result[nth].height >= result[nth - 1].height
  }

  // A tag is level with its child's head, unless other tags or the floor are in the way, and a
  // crowd spreads evenly both ways.
  spec heads = result.map(tag => tag.height)
  spec hung = result.map(tag => tag.middle)
  claim lettering.moves_only_when_pushed(heads, hung, tag_pitch, tag_pitch)
  claim lettering.spreads_evenly(heads, hung, tag_pitch, tag_pitch)

  heights = party.row.map(child => child.height_at(stop.age))
  places = List.filled_by(heights.size, place => place).sorted_by(place => heights[place])
  middles = lettering.spread(places.map(place => heights[place]), tag_pitch, tag_pitch)
  List.filled_by(places.size, nth => Tag {
    place: places[nth],
    height: heights[places[nth]],
    middle: middles[nth],
  })
}

// Each stop has its own stack of tags. As the children grow, the stack slides to where the next
// one hangs, and is swapped for it the moment that they stop. So two tags never have to pass
// through each other.
pub fn tags(party: Party, stage: Stage, finale: Finale, timeline: Timeline, unit: Unit) -> Html {
  var stacks = List<Html>()
  for index, stop in party.stops {
    next = party.stops.get(index + 1)
    later = tags_at(party, next else stop)

    // The names are up from swap to swap. The readings wait for the measuring, unless they fade in
    // with the first tags, and go as soon as the headline moves on.
    var in_headline = Track(:switch, [0.0])
    in_headline.add(if index == 0 { stop.announcement() } else { stop.measuring }, [1.0])
    in_headline.add(next?.announcement() else finale.start, [0.0])

    var parts = List<Html>()
    for nth, tag in tags_at(party, stop) {
      var slide = Track(:move, [F64(stage.tag_x), F64(-tag.middle)])
      if next is some(following) {
        slide.change(following.growth, following.grown() - following.growth, [
          F64(stage.tag_x),
          F64(-later[nth].middle),
        ])
      }

      slide.change(finale.gone, 1, [F64(stage.tag_x), F64(-tag.middle)])

      parts.push(string(stop, tag, stage, timeline))
      height: Html = if reading(party.row[tag.place], stop.age, unit) is some(words) {
        in_headline.play(timeline, right_aligned(words, stage))
      } else {
        ""
      }

      parts.push(slide.play(timeline, "{label(party, stop, tag.place, stage)}{height}"))
    }

    var shown = Track(:switch, [0.0])
    shown.add(if index == 0 { stop.start } else { stop.grown() }, [1.0])
    shown.add(next?.grown() else finale.gone, [0.0])
    stacks.push(shown.play(timeline, Html.join(parts)))
  }

  // The tags come down before anyone needs the doorway.
  var hung = Track(:fade, [0.0])
  hung.change(party.birthday(1).measuring - 4, 4, [1.0])
  hung.change(finale.start, 5, [0.0])
  hung.play(
    timeline,
    "<g font-size='{tag_font_size}' fill='{inks.key}' stroke-linejoin='round'>{stacks}</g>",
  )
}

fn label(party: Party, stop: Stop, place: Int, stage: Stage) -> Html {
  child = party.row[place]
  ink = inks.of_child(place)
  """
    <path id='tag-{place}-{stop.age}' fill='#fffaf0' stroke='{ink}' stroke-width='6'
      d='M0 0L32 {-half_tag}L{stage.tag_width} {-half_tag}L{stage.tag_width} {half_tag}L32 {half_tag}Z'/>
    <path d='M0 0L32 {-half_tag}H58V{half_tag}H32Z' fill='{ink}'/>
    <text x='74' y='19' textLength='{lettering.forced_width(child.name, tag_font_size)}' lengthAdjust='spacingAndGlyphs'>{child.name}</text>
    """
}

// Only a birthday can be missed. In between, whoever wasn't measured has just their name.
fn reading(child: Person, age: Age, unit: Unit) -> Text? {
  if child.mark_at(age) is some(height) { return unit.write(height) }
  if age.is_birthday() { "no mark" } else { none }
}

fn right_aligned(words: Str, stage: Stage) -> Html {
  """
    <text x='{stage.tag_width - 16}' y='17' text-anchor='end' font-size='46' font-weight='normal'>{words}</text>
    """
}

// Ties a tag to the edge of the post, level with its mark, if it has one.
fn string(stop: Stop, tag: Tag, stage: Stage, timeline: Timeline) -> Html {
  nth = stop.measured.find(tag.place) else return ""
  var shown = Track(:fade, [0.0])
  shown.change(stop.mark_time(nth), 1, [1.0])
  shown.change(stop.end, 2, [0.0])
  line: Html = """
    <g fill='none' stroke='{inks.of_child(tag.place)}' stroke-width='7' stroke-linecap='round'>
    <path d='M{stage.door_left} {-tag.height}h14L{stage.tag_x} {-tag.middle}'/></g>
    """
  shown.play(timeline, line)
}

// Writes each name up the foot of its lane, below the lowest mark and its age.
pub fn lanes(party: Party, stage: Stage) -> Html {
  var names = List<Html>()
  for place, child in party.row {
    lowest = child.marks.map(mark => Int(mark.height)).min() else panic("everyone has a mark")
    name = lettering.shortened(child.name, lane_font_size, lowest - 150)
    names.push("""
      <g transform='translate({stage.lane_x(place) + stage.lane_width / 2} -40)'>
      <circle r='20' fill='{inks.of_child(place)}'/><text transform='rotate(-90)' x='36' y='15'
        textLength='{lettering.forced_width(name, lane_font_size)}' lengthAdjust='spacingAndGlyphs'>{name}</text></g>
      """)
  }

  "<g font-size='{lane_font_size}' fill='{inks.key}'>{names}</g>"
}
