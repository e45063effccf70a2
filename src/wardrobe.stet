// The carved blocks for heads and clothes. They take their ink from the figure that wears them, and
// white is where the wood is cut away, since white leaves the paper alone when inks are multiplied.
import markup
import random { Rng }
import ./family { Person }

pub type Hair = crop | curls | mop | bob | braid | ponytail | bun

pub table Outfit | has_trousers: Bool {
  stripes        | true
  dungarees      | true
  coat           | true
  spotted_dress  | false
  pinafore       | false
  pleated_dress  | false
}

pub data Look { hair: Hair, outfit: Outfit }

// Deals out styles in turn, so that a family uses them all before it repeats one.
pub fn looks(row: [Person], edit rng: Rng) -> List<Look> {
  short_hair: [Hair; 3] = [:crop, :curls, :mop]
  long_hair: [Hair; 4] = [:bob, :braid, :ponytail, :bun]
  first_hair = rng.below(12)
  first_outfit = rng.below(3)
  List.filled_by(row.size, place => {
    in_dress = row[place].wears_dress
    turn = row[..place].count(other => other.wears_dress == in_dress)
    hairs = if in_dress { long_hair[..] } else { short_hair[..] }
    outfits = Outfit.all.filter(outfit => outfit.has_trousers != in_dress)
    Look {
      hair: hairs[(first_hair + turn) % hairs.size],
      outfit: outfits[(first_outfit + turn) % outfits.size],
    }
  })
}

// A head is this tall, and faces right. Its origin is the very top of the hair, which is what the
// pencil measures, so no style may rise above y = 0.
pub const head_units = 100.0

pub fn head(hair: Hair) -> Html {
  """
    <path d='M-38 44C-38 10 37 6 41 44Q43 54 50 61Q51 66 42 67C42 88 25 99 6 98C-20 97-38 76-38 44Z' fill='#fff' stroke-width='4'/>
    <ellipse cx='25' cy='52' rx='3.8' ry='5'/><circle cx='10' cy='70' r='7'/>
    <path d='M24 77Q31 84 39 79' fill='none' stroke-width='3.2'/>
    <path d='{hair_shape(hair)}'/>
    <path d='{hair_cuts(hair)}' fill='none' stroke='#fff' stroke-width='2.2'/>
    """
}

const swept_back =
  "M0 0C26 0 44 14 45 36Q26 36 14 26Q8 46-8 52Q-10 72-24 82C-42 72-49 58-49 44C-49 16-27 0 0 0Z"

fn hair_shape(hair: Hair) -> Text {
  match hair {
    :crop => "M0 0C20 0 40 3 54 14Q44 36 10 32L3 55Q-14 46-14 62L-24 80C-42 70-48 56-48 42C-48 16-26 0 0 0Z"
    :curls => "M0 0Q12 0 16 6Q34 0 39 15Q54 20 47 33Q38 43 28 35Q16 44 8 38Q8 56-6 56Q-4 74-20 76Q-30 90-42 76Q-60 72-53 54Q-63 38-50 28Q-50 10-32 10Q-26 0-15 4Q-10 0 0 0Z"
    :mop => "M0 0C28 0 47 14 50 41L37 33L33 42L22 32L15 42L5 35L-2 62L-11 56L-17 77L-27 70L-42 80C-60 50-50 0 0 0Z"
    :bob => "M0 0C28 0 46 14 46 38Q20 40 0 34Q0 64-4 90Q-34 98-55 85C-58 40-44 0 0 0Z"
    :braid => swept_back
      + "M-40 62c-20 8-20 24-8 30c-16 8-14 24-2 29c-13 8-10 20 0 25l-11 22h26l-9-22c12-6 12-18 2-25c14-8 14-22 3-29c16-8 16-26-1-30Z"
    :ponytail => swept_back + "M-40 26C-50 6-72 16-70 48Q-68 78-74 102C-48 94-50 60-48 42Z"
    :bun => swept_back + "M-40 24a21 21 0 1 0-4 26Z"
  }
}

table hair_cuts(hair: Hair) -> Str {
  :crop or :mop => "M32 14Q-14 6-33 40M14 22Q-14 22-25 48"
  :curls        => "M18 17q10-2 10 9M-10 14q11 0 9 11M-33 24q11 0 9 11M-18 39q10 2 7 11M-41 49q11 2 7 12"
  :bob          => "M-4 10Q-42 20-43 78M-6 22Q-28 34-29 82M14 13q9 8 9 19"
  else          => "M10 10Q-24 8-38 34M4 21Q-12 38-36 46M-16 56Q-24 60-34 58"
}

// Clothes have their origin at the hip, and are this far from there to the chin and to each side.
pub const torso_units = 100.0
pub const girth_units = 28.0

pub fn clothes(outfit: Outfit) -> Html {
  """
    <path d='M-6-106H6V-85H-6Z'/><path d='{clothes_shape(outfit)}'/>
    <g fill='none' stroke='#fff'>
    <path d='M-10-94Q1-82 11-94{seams(outfit)}' stroke-width='1.8'/>
    <path d='{bold_cuts(outfit)}' stroke-width='5'/>
    </g>
    """
}

table clothes_shape(outfit: Outfit) -> Str {
  :stripes or :dungarees => "M-9-96Q-27-94-28-74L-27 0C-27 22 27 22 27 0L28-74Q27-94 9-96Z"
  :coat                  => "M-9-96Q-26-94-27-74Q-28-30-41 22Q0 31 39 22Q28-30 27-74Q26-94 9-96Z"
  else                   => "M-9-96Q-25-94-26-76L-20-42Q-44-5-56 44Q0 60 52 44Q40-5 20-42L26-76Q25-94 9-96Z"
}

table seams(outfit: Outfit) -> Str {
  :stripes       => "M-26-4Q0 1 26-4"
  :dungarees     => "M-17-88L-14-64H16L19-88M-14-64V-36Q-16-24-26-24M16-64V-36Q18-24 26-24M-6-54H8V-43Q1-37-6-43Z"
  :coat          => "M2-84L5 25M-14-88L-8-74L2-84L11-74L16-88M-26-10h16v12q-8 6-16 0Z"
  :spotted_dress => "M-19-42Q0-37 19-42"
  :pinafore      => "M-15-86L-11-42H13L17-86M-11-42Q-24-6-28 24Q2 35 30 24Q26-6 13-42M-7-12H11V0Q2 8-7 0ZM-50 37Q0 52 47 37"
  :pleated_dress => "M-13-32Q-28 2-38 41M-5-31Q-12 8-16 46M4-31Q8 8 9 46M12-32Q24 2 32 42"
}

// A stroke of no length is a dot.
table bold_cuts(outfit: Outfit) -> Str {
  :stripes       => "M-23-70Q0-66 23-70M-23-53Q0-49 23-53M-23-36Q0-32 23-36M-23-19Q0-15 23-19"
  :dungarees     => "M-14-64h0M16-64h0"
  :coat          => "M10-62h0M11-44h0M12-26h0M13-8h0"
  :spotted_dress => "M-11-68h0M12-68h0M0-54h0M-14-24h0M12-24h0M-27-4h0M-1-6h0M24-4h0M-15 14h0M12 14h0M-38 17h0M35 17h0M-28 35h0M-1 36h0M25 35h0"
  :pinafore      => "M1-70h0M1-57h0"
  :pleated_dress => "M-17-42Q0-38 17-42"
}
