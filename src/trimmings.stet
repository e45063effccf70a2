// The garlands, the headline that gives everyone's age, and the captions that give their years.
import markup
import random { Rng }
import ./family { first_birthday }
import ./finale { Finale }
import ./inks
import ./lettering
import ./motion { Timeline, Track }
import ./party { Party }
import ./stage { Stage, facing, floor_depth }

const least_caption_font_size = 44
const caption_font_size = 62
const caption_line_pitch = 72
const caption_width = 365

const age_words: List<Text> = [
  "one", "two", "three", "four", "five", "six", "seven", "eight", "nine", "ten", "eleven", "twelve",
  "thirteen", "fourteen", "fifteen", "sixteen", "seventeen", "eighteen",
]

// Words that appear at a tick, and stay until the next ones do.
data Cue { tick: Int, words: Text }

// Shows the cues in turn. The last one lasts round the loop, until the first comes again.
fn in_turn(cues: [Cue], timeline: Timeline) -> List<Html> {
  List.filled_by(cues.size, nth => {
    var shown = Track(:switch, [if nth == cues.size - 1 { 1.0 } else { 0.0 }])
    shown.add(cues[0].tick, [0.0])
    shown.add(cues[nth].tick, [1.0])
    if cues.get(nth + 1) is some(next) { shown.add(next.tick, [0.0]) }
    shown.play(timeline, "<text>{cues[nth].words}</text>")
  })
}

pub fn headline(party: Party, stage: Stage, finale: Finale, timeline: Timeline) -> Html {
  var cues = party.stops.map(stop => Cue {
    tick: stop.announcement(),
    words: age_words[stop.age.years() - first_birthday] + stop.age.and_months(),
  })

  cues.push(Cue { tick: finale.start, words: "grown" })
  cues.push(Cue { tick: finale.toddlers_announced(), words: "small" })

  // The age starts one and a half ems past the middle of the wall, and has to end in the room.
  widest = cues.map(cue => lettering.width(cue.words, 100)).max() else panic("there are cues")
  size = min(min(190, -stage.left / 13), (stage.right - stage.left / 2) * 100 / (150 + widest))
  """
    <g transform='translate({stage.left / 2 + size * 3 / 2} {-stage.frame_top - 200})' font-size='{size}'>
    <text x='{-size / 4}' text-anchor='end' fill='{inks.indigo}'>Everyone is</text>
    <g fill='{inks.red}'>{in_turn(cues, timeline)}</g></g>
    """
}

fn name_lines(name: Str) -> List<Text> {
  lettering.broken(name, least_caption_font_size, caption_width)
}

// The captions all move down if any name takes a second line, so that the years stay level.
pub fn captions_depth(party: Party) -> Int {
  170 + if party.row.any(child => name_lines(child.name).size > 1) { caption_line_pitch } else { 0 }
}

// Under each child is their name, and the year in which they really had this birthday.
pub fn captions(party: Party, stage: Stage, finale: Finale, timeline: Timeline) -> List<Html> {
  baseline = floor_depth + captions_depth(party) - 82
  List.filled_by(party.row.size, place => {
    child = party.row[place]
    var cues = party.birthdays()
      .map(day => Cue { tick: day.announcement(), words: "{child.born.year + day.age.years()}" })

    cues.push(Cue { tick: finale.toddlers_announced(), words: "born {child.born.year}" })
    faces_right = facing(place) > 0.0
    """
      <g transform='translate({stage.pair_x(place) + if faces_right { 24 } else { -24 }} {baseline})'
        text-anchor='{if faces_right { "start" } else { "end" }}' fill='{inks.key}'>
      {caption_name(child.name)}
      <path d='M0 24h{if faces_right { 130 } else { -130 }}' stroke='{inks.of_child(place)}' stroke-width='16'/>
      <g transform='translate(0 92)' font-size='58' font-weight='normal'>{in_turn(cues, timeline)}</g></g>
      """
  })
}

// Writes a name as large as its widest line allows, with its last line on the baseline.
fn caption_name(name: Str) -> List<Html> {
  lines = name_lines(name)
  widest = lines.map(line => lettering.width(line, 100)).max() else panic("a name has a line")
  size = (caption_width * 100 / max(widest, 1)).clamp(least_caption_font_size, caption_font_size)
  List.filled_by(lines.size, nth => {
    line = lettering.shortened(lines[nth], size, caption_width)
    """
      <text y='{(nth + 1 - lines.size) * caption_line_pitch}' font-size='{size}'
        textLength='{lettering.forced_width(line, size)}' lengthAdjust='spacingAndGlyphs'>{line}</text>
      """
  })
}

// Swags of pennants in the family's inks, which swing when the candles flare.
pub fn garlands(party: Party, stage: Stage, timeline: Timeline, edit rng: Rng) -> Html {
  width = stage.right - stage.left
  swags = width.ceil_div(1400)
  per_swag = width / swags / 150
  first_ink = rng.below(party.row.size)
  var parts = List<Html>()
  for swag in 0..swags {
    from = F64(stage.left + width * swag / swags)
    span = F64(width) / F64(swags)
    top = F64(40 - stage.ceiling)
    sag = F64(rng.between(100, 160))
    parts.push(
      "<path d='M{from} {top}q{(span / 2.0).round()} {2.0 * sag} {span.round()} 0' fill='none'/>"
    )
    for nth in 0..per_swag {
      along = (F64(nth) + 0.5) / F64(per_swag)
      slope = (4.0 * sag * (1.0 - 2.0 * along)).atan2(span).to_degrees()
      ink = inks.of_child((first_ink + swag * per_swag + nth) % max(party.row.size, 3))
      parts.push("""
        <g transform='translate({(from + span * along).round()} {(top + 4.0 * sag * along * (1.0 - along)).round()})'>
        {pennant(party, ink, slope, timeline, edit rng)}</g>
        """)
    }
  }

  "<g stroke='{inks.key}' stroke-width='6' stroke-linejoin='round'>{parts}</g>"
}

fn pennant(party: Party, ink: Str, slope: F64, timeline: Timeline, edit rng: Rng) -> Html {
  var swing = Track(:turn, [slope])
  for day in party.birthdays() {
    gust = F64(rng.between(-9, 9))
    swing.change(day.start, 5, [slope + gust])
    swing.add(day.start + 11, [slope - gust / 2.0])
    swing.add(day.start + 17, [slope])
  }

  swing.play(
    timeline,
    "<path d='M-58 0H58L0 150Z' fill='{ink}'/><circle cy='48' r='15' fill='{inks.paper}' stroke='none'/>",
  )
}
