// The cake, which gains a candle at each birthday.
import markup
import ./family { last_birthday }
import ./finale { Finale }
import ./inks
import ./motion { Timeline, Track }
import ./party { Party }
import ./stage { Stage, table_height }

const icing_height = 270
const candle_height = 120

pub fn draw(party: Party, stage: Stage, finale: Finale, timeline: Timeline) -> Html {
  candles = List.filled_by(last_birthday, nth => candle(party, finale, nth, timeline))
  """
    <g transform='translate({stage.table_x} {-table_height})' stroke='{inks.key}' stroke-width='7' stroke-linejoin='round'>
    <g transform='translate(0 {-icing_height - candle_height})'>{glow(party, timeline)}</g>
    <path d='M-110 0Q-40-10-35-50H35Q40-10 110 0ZM-350-75H350L325-48H-325Z' fill='#9db9cf'/>
    <path d='M-300-75V{-icing_height}H300V-75Z' fill='#eeb39c'/>
    <path d='M-296-130H296' stroke='{inks.red}' stroke-width='20'/>
    <path d='M-308-215V{-icing_height}H308V-215{"q-38.5 70-77 0".repeat(8)}Z' fill='#fffaf0'/>
    <g transform='translate(0 {-icing_height})'>{candles}</g>
    </g>
    """
}

// The candles shuffle along to make room for each new one, which grows out of the icing.
fn candle(party: Party, finale: Finale, nth: Int, timeline: Timeline) -> Html {
  var position = Track(:move, [candle_x(nth, nth + 1), 0.0])
  var size = Track(:scale, [0.0])
  var flame = Track(:scale, [1.0, 1.0])
  birthdays = party.birthdays()
  size.change(birthdays[nth].start, 2, [1.0])
  for day in birthdays[nth..] {
    position.change(day.start, 2, [candle_x(nth, day.age.years()), 0.0])
    flame.change(day.start, 3, [1.7, 2.7 + 0.35 * F64((nth + day.age.years()) % 3)])
    flame.add(day.start + 6, [1.5, 2.9 - 0.4 * F64((nth + day.age.years()) % 3)])
    flame.add(day.start + 11, [1.0, 1.0])
  }

  // They burn down one by one as the grown-ups leave.
  size.change(finale.start + last_birthday - nth, 4, [0.0])
  position.change(finale.start + last_birthday + 4, 1, [candle_x(nth, nth + 1), 0.0])

  fire: Html = """
    <path id='flame-{nth}' d='M0 0C-24-8-14-34 0-58C14-34 24-8 0 0Z' fill='{inks.gold}' stroke='{inks.red}' stroke-width='4'/>
    """
  block: Html = """
    <path d='M-9 0V{-candle_height}H9V0Z' fill='{inks.of_child(nth % party.row.size)}' stroke-width='4'/>
    <g transform='translate(0 {-candle_height - 4})'>{flame.play(timeline, fire)}</g>
    """
  position.play(timeline, size.play(timeline, block))
}

fn candle_x(nth: Int, count: Int) -> F64 {
  (F64(nth) - F64(count - 1) / 2.0) * min(70.0, 570.0 / F64(count))
}

// A fan of rays that opens behind the flames as they flare.
fn glow(party: Party, timeline: Timeline) -> Html {
  var size = Track(:scale, [0.0])
  for day in party.birthdays() {
    size.change(day.start, 3, [0.9])
    size.add(day.start + 7, [1.0])
    size.add(day.start + 12, [0.0])
  }

  var rays = List<Html>()
  for ray in -6..=6 {
    rays.push(
      "<path transform='rotate({ray * 16})' d='M0-150L-26 {if ray % 2 == 0 { -450 } else { -370 }}h52Z'/>"
    )
  }

  size.play(timeline, "<g fill='{inks.gold}' stroke='none' opacity='.7'>{rays}</g>")
}
