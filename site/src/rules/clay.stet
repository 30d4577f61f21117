// The colors of clay, and the shade that a handful of their cells kneads into.
import colors { Color }

pub table Pigment | color: Color {
  red             | colors.rgb(226, 52, 72)
  yellow          | colors.rgb(252, 212, 38)
  blue            | colors.rgb(36, 116, 214)
  white           | colors.rgb(247, 243, 234)
  black           | colors.rgb(50, 47, 56)
}

// How many cells there are of each pigment. It doesn't say where any of them were.
pub data Tally { red: Size = 0, yellow: Size = 0, blue: Size = 0, white: Size = 0, black: Size = 0 }

pub fn Tally.count(self, pigment: Pigment) -> Size {
  match pigment {
    :red => @red
    :yellow => @yellow
    :blue => @blue
    :white => @white
    :black => @black
  }
}

pub fn Tally.total(self) -> Int { @red + @yellow + @blue + @white + @black }

// The part of the clay that is this pigment, from 0 to 1.
pub fn Tally.share(self, pigment: Pigment) -> F64 {
  if @total() == 0 { 0.0 } else { F64(@count(pigment)) / F64(@total()) }
}

// Clay mixes as paint does, since each cell soaks up some of the light. So each channel is a
// geometric mean, by which blue and yellow make green. A plain average would make them gray.
pub fn Tally.kneaded(self) -> Color {
  var red = 1.0, green = 1.0, blue = 1.0
  for pigment in Pigment.all {
    share = @share(pigment)
    red *= F64(pigment.color.red()).pow(share)
    green *= F64(pigment.color.green()).pow(share)
    blue *= F64(pigment.color.blue()).pow(share)
  }

  colors.rgb(to_channel(red), to_channel(green), to_channel(blue))
}

fn to_channel(level: F64) -> u8 { u8(level.round().to_int_clamped(0, 255)) }

pub data Portion { key pigment: Pigment, percent: Int }

// The mix in whole percentages. A pigment that's there at all has a portion, even if that's 0%.
pub fn Tally.portions(self) -> List<Portion> {
  claim every pigment: Pigment {
    result.any(it => it.pigment == pigment) == (@count(pigment) > 0)
  }

  total = @total()
  if total == 0 { return [] }

  // Rounding the running total, and not each part, makes the parts add up to 100.
  var portions = List<Portion>(), counted = 0, given = 0
  for pigment in Pigment.all {
    counted += @count(pigment)
    percent = (counted * 100 + total / 2) / total - given
    given += percent
    if @count(pigment) > 0 { portions.push(Portion { pigment, percent }) }
  }

  portions
}
