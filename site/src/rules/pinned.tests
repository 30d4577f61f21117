// A link holds only a slab's number, and a save holds only its cutters' places. So what those mean
// is written out here, as players first saw it. If one of these tests fails, the change has given
// people's links and saves another puzzle. Mend the change, and leave these values alone.
import codec
import sha256

import ./catalog { SlabNumber }
import ./cutter { Cutter }
import ./shapes { Shape }

fn fingerprint(words: [Text]) -> Text { codec.hex(sha256.sha256(words.join(" "))[..6]) }

// A fingerprint of every cell's pigment, and then each order's place, turn and swatch.
fn described(number: SlabNumber) -> List<Text> {
  puzzle = catalog.level(number).design.deal()
  clay = fingerprint(puzzle.board.slab.pigments.map(pigment => "{pigment.name}"))
  [clay] + puzzle.shapes().map(shape => {
    order = puzzle.order(shape)
    "{shape.name} {order.cutter.x},{order.cutter.y} {order.cutter.turn}° {order.color()}"
  })
}

test "each slab of the course has the clay and the orders that it always had" {
  expect described(1) == ["ff95ff8e8982", "star 152,107 60° #569863", "moon 160,33 30° #97b53c"]
  expect described(2) == [
    "b85bd3abcf99",
    "star 204,124 75° #f19d9c",
    "cat 37,87 0° #ee6b3d",
    "fish 142,35 90° #f8ba37",
  ]
  expect described(3) == [
    "ebdb037c6d3d",
    "moon 214,37 225° #7b4568",
    "rabbit 48,103 90° #d87085",
    "duck 37,30 105° #448fd6",
  ]
  expect described(4) == [
    "ba7f2f973ff5",
    "star 157,129 0° #5ba5d6",
    "turtle 36,126 135° #f4e578",
    "whale 147,27 225° #76a84b",
  ]
  expect described(5) == [
    "1725f38bedba",
    "moon 41,112 240° #c9dcb0",
    "fish 77,74 255° #8abc97",
    "turtle 118,98 30° #6da768",
  ]
  expect described(6) == [
    "083d3bff3120", "star 71,124 165° #844362", "cat 206,39 105° #eb7632",
    "duck 126,35 270° #afb036", "elephant 50,31 300° #bf4c46",
  ]
  expect described(7) == [
    "b95abb039630", "moon 76,108 165° #f8ba42", "cat 29,44 180° #e94f3d",
    "rabbit 109,67 315° #b49547", "butterfly 146,123 225° #8a7043",
  ]
  expect described(8) == [
    "ddc1137a3959", "star 36,67 180° #86c0e3", "fish 162,49 60° #8db450",
    "rabbit 112,79 135° #8f919f", "elephant 204,108 240° #e5798a",
  ]
  expect described(9) == [
    "e21a71b18d01", "star 38,115 195° #98bacd", "fish 147,28 195° #2b4c71",
    "duck 42,47 135° #4274a2", "turtle 108,68 15° #7a967e", "whale 97,123 165° #c6c876",
  ]
  expect described(10) == [
    "b145d1f18a2b", "moon 29,29 60° #ea5b59", "cat 210,29 90° #f49845", "duck 211,84 225° #cec754",
    "whale 49,77 315° #7e5661", "butterfly 103,78 345° #63a8c7",
  ]
  expect described(11) == [
    "b3a072645840", "star 209,66 270° #e0a65f", "rabbit 27,123 90° #7fae5d",
    "turtle 114,74 45° #8f3d51", "elephant 78,30 315° #355b99", "butterfly 209,132 0° #e8797d",
  ]
  expect described(12) == [
    "c56a755fb200", "star 92,34 315° #bc889f", "moon 38,38 270° #c84860", "cat 29,134 0° #3f8dd8",
    "rabbit 99,84 300° #886e78", "elephant 203,30 315° #3861a7", "whale 165,103 195° #db7649",
  ]
}

test "a daily slab has the clay and the orders that it always had" {
  expect described(20270108) == [
    "20f58d6cfa0c", "moon 35,127 210° #efaab3", "rabbit 206,92 60° #bf4b64",
    "duck 68,35 270° #398bdb", "elephant 119,27 180° #da7387", "whale 157,133 210° #508485",
  ]
  expect described(20270109) == [
    "f49ab16cf3ad", "moon 36,35 285° #65a056", "cat 100,134 0° #b1c242", "duck 197,77 30° #5ca5c3",
    "whale 84,70 60° #aaa473", "butterfly 146,67 120° #937b64",
  ]
  expect described(20280229) == [
    "a434bf1ed3f9", "star 48,69 60° #ecb954", "moon 192,129 225° #ea533b",
    "turtle 206,37 75° #fade46", "elephant 139,62 210° #c39259", "butterfly 82,125 75° #9b5770",
  ]
}

test "a surprise slab has the clay and the orders that it always had" {
  expect described(13) == [
    "c8f99bf61e73", "rabbit 168,41 45° #c27f72", "duck 126,77 240° #bc988c",
    "turtle 47,56 180° #f7a82f", "elephant 51,130 135° #e46b49", "whale 178,124 225° #b07c95",
  ]
  expect described(100) == [
    "1c57f4f253c9", "moon 37,44 135° #f3b4a6", "cat 142,131 270° #e1db63",
    "fish 153,59 330° #e8853e", "rabbit 43,113 285° #d34345", "butterfly 106,91 165° #798a54",
  ]
  expect described(4242) == [
    "fa43df3f4c1f", "moon 39,38 270° #dc9a5a", "rabbit 212,52 195° #ea7c81",
    "turtle 114,83 315° #88a7b1", "whale 54,78 0° #cebf66", "butterfly 148,35 75° #9e7d7e",
  ]
  expect described(9999) == [
    "1c40cc2195a9", "cat 210,88 90° #f17931", "fish 94,121 120° #f49f4f",
    "duck 160,116 345° #ea533a", "turtle 34,31 30° #d3d975", "elephant 113,41 120° #64a9b6",
  ]
  expect described(99999999) == [
    "bf7f40c89112", "star 76,35 195° #575c8f", "fish 26,121 75° #4c9ade", "duck 197,72 90° #d75059",
    "turtle 93,85 0° #99a77e", "whale 143,54 105° #767870",
  ]
}

test "a dozen more surprises, and a day of each month, are as they always were" {
  numbers = List.filled_by(12, i => 100 + i * 823) + List.filled_by(12, i => 20270115 + i * 100)
  expect fingerprint(numbers.flat_map(number => described(number))) == "c4ed8cde4d3b"
}

test "every surprise that the shelf can give has the design that it always had" {
  designs = List.filled_by(9900, i => {
    design = catalog.level(100 + i).design
    (shapes, plenty) = (design.shapes.map(it => it.name), design.plenty.map(it => it.name))
    scarce = design.scarce?.name else "none"
    "{design.seed} {shapes.join(",")} {plenty.join(",")} {scarce} {design.swirls}"
  })

  expect fingerprint(designs) == "5e436f9bc735"
}

// A fingerprint of the cells that a saved cut takes, at each of the 360 turns.
fn cells_taken_by(shape: Shape) -> Text {
  fingerprint(List.filled_by(360, turn => {
    cells = Cutter { shape, x: 101, y: 77, turn }.cells() else panic("it's off the slab")
    "{cells.size} {cells.keys().sum(cell => cell * cell)}"
  }))
}

test cells_taken_by {
  :star      => "b76038e4edb4"
  :moon      => "ae79082abc56"
  :cat       => "e61479a42717"
  :fish      => "55093a3a9ab0"
  :rabbit    => "723b4bf3a1bc"
  :duck      => "76bc4636fc7f"
  :turtle    => "6aa2b0b8ac67"
  :elephant  => "f61a10998adf"
  :whale     => "fa2748aba3bb"
  :butterfly => "9194e93fe697"
}
