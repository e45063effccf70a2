// Says whose mark is whose: a tag for each child beside the newest marks, and a name in each lane.
import markup
import ./family { Person }
import ./finale { Finale }
import ./inks
import ./lettering
import ./marks { Unit }
import ./motion { Timeline, Track }
import ./party { Party, Stop, growth_ticks }
import ./stage { Stage, tag_font_size, tag_pitch }

const half_tag = tag_pitch / 2 - 5
const lane_font_size = 46

// A tag hangs at `middle`, as near to the child's `height` as the others let it.
data Tag { place: Int, height: Int, middle: Int }

// Returns a tag for everyone, from the shortest up.
fn tags_at(party: Party, birthday: Stop) -> List<Tag> {
  // Everyone has one tag, and it's for their own height.
  claim result.size == party.row.size
  claim every place in 0..party.row.size { result.any(tag => tag.place == place) }
  claim every tag in result {
    0 <= tag.place < party.row.size and tag.height == party.row[tag.place].height_at(birthday.age)
  }

  // There's a gap under each tag, and a taller child's hangs higher, so no strings cross.
  claim every tag in result { tag.middle > half_tag }
  claim every nth in 1..result.size {
    result[nth].middle - half_tag > result[nth - 1].middle + half_tag
      and result[nth].height >= result[nth - 1].height
  }

  // A tag is level with its child's head, unless other tags or the floor are in the way, and a
  // crowd spreads evenly both ways.
  spec heads = result.map(tag => tag.height)
  spec hung = result.map(tag => tag.middle)
  claim lettering.moves_only_when_pushed(heads, hung, tag_pitch, tag_pitch)
  claim lettering.spreads_evenly(heads, hung, tag_pitch, tag_pitch)

  heights = party.row.map(child => child.height_at(birthday.age))
  places = List.filled_by(heights.size, place => place).sorted_by(place => heights[place])
  middles = lettering.spread(places.map(place => heights[place]), tag_pitch, tag_pitch)
  List.filled_by(places.size, nth => Tag {
    place: places[nth],
    height: heights[places[nth]],
    middle: middles[nth],
  })
}

// Each birthday has its own stack of tags. As the children grow, the stack slides to where the next
// one hangs, and is then swapped for it. So two tags never have to pass through each other.
pub fn tags(party: Party, stage: Stage, finale: Finale, timeline: Timeline, unit: Unit) -> Html {
  var stacks = List<Html>()
  for index, birthday in party.birthdays() {
    next = party.birthdays().get(index + 1)
    later = tags_at(party, next else birthday)

    // The names stay up until the swap, but the readings go as soon as the headline moves on.
    var in_headline = Track(:switch, [0.0])
    in_headline.add(birthday.announcement(), [1.0])
    in_headline.add(next?.announcement() else finale.start, [0.0])

    var parts = List<Html>()
    for nth, tag in tags_at(party, birthday) {
      var slide = Track(:move, [F64(stage.tag_x), F64(-tag.middle)])
      if next is some(day) {
        slide.change(day.growth, growth_ticks - 2, [F64(stage.tag_x), F64(-later[nth].middle)])
      }

      slide.change(finale.gone, 1, [F64(stage.tag_x), F64(-tag.middle)])

      parts.push(string(birthday, tag, stage, timeline))
      height = in_headline.play(timeline, reading(party.row[tag.place], birthday, stage, unit))
      parts.push(slide.play(timeline, "{label(party, birthday, tag.place, stage)}{height}"))
    }

    var shown = Track(:switch, [0.0])
    shown.add(if index == 0 { birthday.start } else { birthday.measuring }, [1.0])
    shown.add(next?.measuring else finale.gone, [0.0])
    stacks.push(shown.play(timeline, Html.join(parts)))
  }

  // The tags come down before anyone needs the doorway.
  var hung = Track(:fade, [0.0])
  hung.change(party.birthday(1).measuring - 4, 4, [1.0])
  hung.change(finale.start, 5, [0.0])
  hung.play(
    timeline,
    "<g font-size='{tag_font_size}' fill='{inks.key}' stroke-linejoin='round'>{stacks}</g>",
  )
}

fn label(party: Party, birthday: Stop, place: Int, stage: Stage) -> Html {
  child = party.row[place]
  ink = inks.of_child(place)
  """
    <path id='tag-{place}-{birthday.age}' fill='#fffaf0' stroke='{ink}' stroke-width='6'
      d='M0 0L32 {-half_tag}L{stage.tag_width} {-half_tag}L{stage.tag_width} {half_tag}L32 {half_tag}Z'/>
    <path d='M0 0L32 {-half_tag}H58V{half_tag}H32Z' fill='{ink}'/>
    <text x='74' y='19' textLength='{lettering.forced_width(child.name, tag_font_size)}' lengthAdjust='spacingAndGlyphs'>{child.name}</text>
    """
}

fn reading(child: Person, birthday: Stop, stage: Stage, unit: Unit) -> Html {
  height = child.mark_at(birthday.age).map(mark => unit.write(mark))
  """
    <text x='{stage.tag_width - 16}' y='17' text-anchor='end' font-size='46' font-weight='normal'>{height else "no mark"}</text>
    """
}

// Ties a tag to its mark, if it has one.
fn string(birthday: Stop, tag: Tag, stage: Stage, timeline: Timeline) -> Html {
  nth = birthday.measured.find(tag.place) else return ""
  var shown = Track(:fade, [0.0])
  shown.change(birthday.mark_time(nth), 1, [1.0])
  shown.change(birthday.end, 2, [0.0])
  line: Html = """
    <g fill='none' stroke='{inks.of_child(tag.place)}' stroke-width='7' stroke-linecap='round'>
    <path d='M{stage.lane_x(tag.place + 1)} {-tag.height}H{stage.door_left}' stroke-dasharray='1 17'/>
    <path d='M{stage.door_left} {-tag.height}h14L{stage.tag_x} {-tag.middle}'/></g>
    """
  shown.play(timeline, line)
}

// Writes each name up the foot of its lane, below the lowest mark and its age.
pub fn lanes(party: Party, stage: Stage) -> Html {
  var names = List<Html>()
  for place, child in party.row {
    lowest = child.marks.map(mark => Int(mark.height)).min() else panic("everyone has a mark")
    name = lettering.shortened(child.name, lane_font_size, lowest - 150)
    names.push("""
      <g transform='translate({stage.lane_x(place) + stage.lane_width / 2} -40)'>
      <circle r='20' fill='{inks.of_child(place)}'/><text transform='rotate(-90)' x='36' y='15'
        textLength='{lettering.forced_width(name, lane_font_size)}' lengthAdjust='spacingAndGlyphs'>{name}</text></g>
      """)
  }

  "<g font-size='{lane_font_size}' fill='{inks.key}'>{names}</g>"
}
