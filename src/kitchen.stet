// The parts of the print that stand still: the room, the doorframe and the grain of the block.
import markup
import random { Rng }
import ./inks
import ./stage { Stage, beam_height, floor_depth, post_width, table_height }

pub fn room(stage: Stage, edit rng: Rng) -> Html {
  """
    <linearGradient id='dusk' x2='0' y2='1'>
    <stop stop-color='{inks.indigo}' stop-opacity='.9'/>
    <stop offset='.35' stop-color='{inks.indigo}' stop-opacity='.35'/>
    <stop offset='1' stop-color='{inks.indigo}' stop-opacity='0'/>
    </linearGradient>
    <rect x='{stage.left}' y='{-stage.ceiling}' width='{stage.right - stage.left}' height='330' fill='url(#dusk)'/>
    <g stroke='{inks.key}' stroke-width='8' stroke-linejoin='round' stroke-linecap='round'>
    {window(stage)}{kitchen_table(stage)}{doorway(stage)}{doorframe(stage, edit rng)}{floor(stage)}
    </g>
    """
}

fn window(stage: Stage) -> Html {
  """
    <g transform='translate({stage.table_x} -1420)'>
    <path d='M-330 0V-560H330V0Z' fill='#d3e4de'/>
    <circle cx='140' cy='-385' r='85' fill='#f2a583' stroke='none'/>
    <path d='M-326-4V-130Q-190-260-40-150T326-170V-4Z' fill='#a9c8b4' stroke='none'/>
    <path d='M-260-420h170m-120 45h190m90 45h170' stroke='{inks.paper}' stroke-width='28'/>
    <path d='M-330 0V-560H330V0ZM0 0V-560M-330-280H330' fill='none'/>
    <path d='M-375 0H375V45H-375Z' fill='{inks.wood}'/>
    </g>
    """
}

fn kitchen_table(stage: Stage) -> Html {
  scallops = "q-35 60-70 0".repeat(12)
  """
    <g transform='translate({stage.table_x} 0)'>
    <path d='M-365-540h70L-312 0h-36ZM295-540h70L348 0h-36Z' fill='{inks.wood}'/>
    <path d='M-405 {-table_height}H405l15 150{scallops}Z' fill='#fffaf0'/>
    <path d='M-400-560H400M-404-528H404' stroke='#9db9cf' stroke-width='14' stroke-dasharray='44 30' stroke-linecap='butt'/>
    <g stroke-width='7' fill='#d9cdbb'>
    <path d='M150-30Q260-20 235-110' fill='none' stroke-width='26'/>
    <path d='M-110 0Q-130-160 40-160T170 0Z'/>
    <path d='M-190-60L-185-185l50 38q20-8 40 0l48-38L-40-60Q-40 0-115 0T-190-60Z'/>
    <path d='M-165-80q16 16 32 0m36 0q16 16 32 0M20-156q14 30 0 55m45-52q14 30 0 55m45-38q12 26 0 48' fill='none'/>
    </g>
    </g>
    """
}

// The lit passage beyond the door, and the transom above it.
fn doorway(stage: Stage) -> Html {
  width = stage.door_right - stage.door_left
  var bars = ""
  for bar in 1..8 {
    bars.add("M{stage.door_left + width * bar / 8} {-stage.lintel}V{-stage.frame_top}")
  }

  """
    <path d='M{stage.door_left} 0V{-stage.lintel}h{width}V0Z' fill='#fbe6a8'/>
    <path d='M{stage.door_left + 5} 0V-150l{width - 10}-110V0Z' fill='#f5d58c' stroke='none'/>
    <path d='M{stage.door_left} {-stage.lintel}V{-stage.frame_top}h{width}V{-stage.lintel}Z' fill='#d3e4de'/>
    <path d='{bars}' stroke-width='6'/>
    """
}

fn doorframe(stage: Stage, edit rng: Rng) -> Html {
  top = stage.frame_top
  width = stage.door_right + post_width
  """
    <g transform='translate({stage.door_left} {-stage.lintel - beam_height})'><g transform='rotate(90)'>
    {plank(beam_height, stage.door_right - stage.door_left, edit rng)}</g></g>
    {plank(stage.door_left, top, edit rng)}
    <g transform='translate({stage.door_right} 0)'>{plank(post_width, top, edit rng)}</g>
    <g transform='translate(-50 {-top - beam_height})'><g transform='rotate(90)'>
    {plank(beam_height, width + 100, edit rng)}</g></g>
    """
}

// An upright plank whose bottom left corner is the origin. Its grain wanders, and parts at a knot.
fn plank(width: Int, length: Int, edit rng: Rng) -> Html {
  knot_x = F64(width) * (0.35 + 0.3 * rng.float())
  knot_y = F64(length) * (0.1 + 0.8 * rng.float())
  sway = rng.float() * 6.0
  var lines = ""
  for line in 1..width / 18 {
    straight = F64(line * width) / F64(width / 18) + rng.float() * 8.0 - 4.0
    for step in 0..=40 {
      y = F64(length * step) / 40.0
      apart = straight - knot_x
      parting =
        apart.sign() * 24.0 * (-((y - knot_y) / 110.0).powi(2) - (apart / 45.0).powi(2)).exp()
      x = straight + parting + 6.0 * (y / 170.0 + sway + straight / 70.0).sin()
      lines.add("{if step == 0 { "M" } else { " " }}{x.round()} {-y.round()}")
    }
  }

  """
    <path d='M0 0V{-length}H{width}V0Z' fill='{inks.wood}' stroke='none'/>
    <g fill='none' stroke='{inks.grain}' stroke-width='4' opacity='.6'>
    <path d='{lines}'/>
    <ellipse cx='{knot_x.round()}' cy='{-knot_y.round()}' rx='11' ry='38' stroke-width='8'/>
    </g>
    <path d='M0 0V{-length}H{width}V0Z' fill='none'/>
    """
}

fn floor(stage: Stage) -> Html {
  width = stage.right - stage.left
  half = floor_depth / 2
  """
    <pattern id='tiles' width='360' height='{floor_depth}' patternUnits='userSpaceOnUse'>
    <path d='M0 0h180v{half}H0ZM180 {half}h180v{half}H180Z' fill='{inks.indigo}' stroke='none'/>
    </pattern>
    <path d='M{stage.left} 0h{width}v{floor_depth}h{-width}Z' fill='url(#tiles)'/>
    """
}

// Flecks of bare paper where the block didn't take the ink, to lay over everything else. It's a
// pattern because a noise filter would be worked out again for every frame.
pub fn flecks(stage: Stage, edit rng: Rng) -> Html {
  var streaks = "", specks = ""
  for _ in 0..130 {
    streaks.add(
      "M{rng.below(900)} {rng.below(740)}q{rng.between(-7, 7)} 40 0 {rng.between(50, 160)}"
    )
  }

  for _ in 0..520 {
    specks.add("M{rng.below(900)} {rng.below(900)}v{rng.between(1, 7)}")
  }

  """
    <pattern id='flecks' width='900' height='900' patternUnits='userSpaceOnUse'>
    <g fill='none' stroke='{inks.paper}' stroke-linecap='round'>
    <path d='{streaks}' stroke-width='3' opacity='.3'/><path d='{specks}' stroke-width='4' opacity='.55'/>
    </g></pattern>
    <rect x='{stage.left}' y='{-stage.ceiling}' width='{stage.right - stage.left}' height='{stage.ceiling + floor_depth}'
      fill='url(#flecks)' stroke='{inks.key}' stroke-width='14' pointer-events='none'/>
    """
}
