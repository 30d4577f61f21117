// How near a kneaded piece came to its order, and what would bring it nearer.
import colors { Color }

import ./clay { Pigment, Tally }

pub type Percent = Int where 0 <= it <= 100
pub type Stars = Int where 0 <= it <= 3

pub table Grade | stars: Stars | label: Str {
  miss          | 0            | "Not yet"
  near          | 1            | "Near enough"
  close         | 2            | "Very close"
  spot_on       | 3            | "Spot on"
}

// How different two colors look. People begin to tell them apart at about 0.02.
pub fn difference(first: Color, second: Color) -> F64 {
  (l1, a1, b1) = first.to_oklab()
  (l2, a2, b2) = second.to_oklab()
  (l1 - l2).hypot((a1 - a2).hypot(b1 - b2))
}

// A match loses a point for each 0.004 of difference, and only the very same color gets 100.
pub fn match_percent(made: Color, wanted: Color) -> Percent {
  claim (result == 100) == (made == wanted)

  if made == wanted { return 100 }
  (100.0 - difference(made, wanted) / 0.004).round().to_int_clamped(0, 99)
}

pub table grade(percent: Percent) -> Grade {
  96..=100 => :spot_on
  91..=95  => :close
  85..=90  => :near
  else     => :miss
}

// A better match never earns fewer stars.
claim every worse: Percent {
  every better: Percent {
    if worse <= better { grade(worse).stars <= grade(better).stars }
  }
}

pub data Advice { more: Pigment, less: Pigment }

// Names the pigment that a piece is shortest of, and the one that it has most to spare of.
pub fn advise(made: Tally, wanted: Tally) -> Advice {
  by_excess = Pigment.all.sorted_by(
    pigment => made.count(pigment) * wanted.total() - wanted.count(pigment) * made.total()
  )
  Advice { more: by_excess[0], less: by_excess[by_excess.size - 1] }
}
