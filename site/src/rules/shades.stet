// Names for the colors that clay can be kneaded into.
import colors { Color }

import ./judging

// These were spread over the mixes of the five pigments.
const named_shades = """
  Snow #f7f3ea, Vanilla #f8ecc0, Butter #fae48a, Lemon #fbd93f, Marigold #f8b52a, Honey #e0b040,
  Tangerine #f4902f, Pumpkin #f0732f, Tomato #e9533c, Cherry #df3448, Coral #ee7560, Apricot #f5a868,
  Peach #f5c09a, Salmon #f0937f, Blush #f3c6c2, Bubblegum #ee98a2, Watermelon #e8607a,
  Raspberry #b8406a, Ruby #ac3345, Wine #7e3444, Plum #7a4472, Grape #5a4e80, Aubergine #4e3548,
  Mauve #a87c98, Rose #c47f8e, Heather #8a769e, Lilac #b8a4c4, Iris #6878b0, Indigo #3f5ca4,
  Cobalt #2672d2, Cornflower #4f94de, Sky #7db2e4, Powder #b4d0e8, Ocean #2f5f9c, Navy #2c4670,
  Midnight #2f384e, Lagoon #3588ac, Teal #459088, Seafoam #7cb8b0, Mint #b0d4b4, Jade #5ca878,
  Clover #64a054, Apple #90b848, Lime #c0c83c, Pistachio #bcd088, Sage #90a880, Pine #3c6458,
  Fern #58784c, Moss #808c44, Olive #70683c, Mustard #b8a038, Ocher #c08838, Ginger #b8683c,
  Brick #a04c44, Cocoa #70503f, Toffee #987048, Sand #ccb890, Khaki #a89c70, Taupe #907c74,
  Mist #cccac8, Pebble #a4a2a4, Steel #7c90a8, Slate #566478, Ash #747076, Charcoal #3c3940
  """

data Shade { name: Text, color: Color }

const shades: List<Shade> = named_shades.split(',').list().map(entry => {
  (name, some(hex)) = entry.trim().cut(' ') else panic("a shade has a name and a color")
  Shade { name, color: colors.parse(hex) else panic("a shade's color is in hex") }
})

pub fn name_of(color: Color) -> Text {
  nearest = shades.min_by(shade => judging.difference(shade.color, color))
  nearest?.name else panic("there are shades")
}

expect name_of(colors.rgb(95, 157, 90)) == "Clover"
expect name_of(colors.rgb(239, 105, 52)) == "Pumpkin"
expect name_of(colors.rgb(90, 78, 124)) == "Grape"
