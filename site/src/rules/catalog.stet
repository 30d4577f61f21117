// Every slab has a number. The first twelve are a course, a date such as 20270108 is that day's
// slab, and any other number is a surprise. So a link needs only the number.
import random
import time

import ./clay { Pigment }
import ./dealing { Design }
import ./shapes { Shape }

pub type SlabNumber = Int where 1 <= it <= 99_999_999

pub data Level { title: Text, blurb: Text, shows_recipes: Bool = false, design: Design }

// How many orders a daily or a surprise slab has.
const random_orders = 5

// The seeds were picked for orders that look unlike each other. Where a pigment is scarce, they
// were also picked so that filling an early order can spoil a later one, as scarcity.tests shows.
pub const course: List<Level> = [
  Level {
    title: "Two Colors",
    blurb: "Yellow and blue make green. Slide the cutter until its mix lines up with the recipe.",
    shows_recipes: true,
    design: Design { seed: 1007, shapes: [:star, :moon], plenty: [:yellow, :blue], swirls: 7 },
  },
  Level {
    title: "Sunset",
    blurb: "Turning a cutter changes what's inside it. Drag the ring around it.",
    shows_recipes: true,
    design: Design {
      seed: 2008,
      shapes: [:star, :cat, :fish],
      plenty: [:red, :yellow, :white],
      swirls: 5,
    },
  },
  Level {
    title: "Three's a Crowd",
    blurb: "Every cut leaves a hole, and a cutter can't be pressed over one.",
    shows_recipes: true,
    design: Design {
      seed: 3004,
      shapes: [:moon, :rabbit, :duck],
      plenty: [:red, :blue, :white],
      swirls: 5,
    },
  },
  Level {
    title: "By Eye",
    blurb: "There are no more recipes. Look at each swatch, and guess what went into it.",
    design: Design {
      seed: 4004,
      shapes: [:star, :turtle, :whale],
      plenty: [:yellow, :blue, :white],
      swirls: 5,
    },
  },
  Level {
    title: "The Only Yellow",
    blurb: "There's one streak of yellow, and more than one order needs it.",
    design: Design {
      seed: 5000,
      shapes: [:moon, :fish, :turtle],
      plenty: [:blue, :white],
      scarce: :yellow,
      swirls: 5,
    },
  },
  Level {
    title: "Primaries",
    blurb: "Any two of these make something bright. All three make mud.",
    design: Design {
      seed: 6000,
      shapes: [:star, :cat, :duck, :elephant],
      plenty: [:red, :yellow, :blue],
      swirls: 6,
    },
  },
  Level {
    title: "A Pinch of Black",
    blurb: "A little black goes a long way, and a little is all there is.",
    design: Design {
      seed: 7047,
      shapes: [:moon, :cat, :rabbit, :butterfly],
      plenty: [:red, :yellow, :white],
      scarce: :black,
      swirls: 6,
    },
  },
  Level {
    title: "Raspberry Ripple",
    blurb: "Lay out all of your cutters before you press any, and see whether they fit.",
    design: Design {
      seed: 8021,
      shapes: [:star, :fish, :rabbit, :elephant],
      plenty: [:white, :yellow, :blue],
      scarce: :red,
      swirls: 7,
    },
  },
  Level {
    title: "Deep Water",
    blurb: "Five orders, and one ray of sun to share among them.",
    design: Design {
      seed: 9079,
      shapes: [:star, :fish, :duck, :turtle, :whale],
      plenty: [:blue, :white, :black],
      scarce: :yellow,
      swirls: 7,
    },
  },
  Level {
    title: "Out of the Blue",
    blurb: "Work out who needs the blue most, and serve them first.",
    design: Design {
      seed: 10015,
      shapes: [:moon, :cat, :duck, :whale, :butterfly],
      plenty: [:red, :yellow, :white],
      scarce: :blue,
      swirls: 7,
    },
  },
  Level {
    title: "The Whole Box",
    blurb: "Somebody has used every color that there was.",
    design: Design {
      seed: 11000,
      shapes: [:star, :rabbit, :turtle, :elephant, :butterfly],
      plenty: Pigment.all,
      swirls: 8,
    },
  },
  Level {
    title: "A Tight Fit",
    blurb: "Six orders do fit on this slab. That's a promise.",
    design: Design {
      seed: 12139,
      shapes: [:star, :moon, :cat, :rabbit, :elephant, :whale],
      plenty: [:red, :blue, :white],
      scarce: :yellow,
      swirls: 8,
    },
  },
]

pub fn level(number: SlabNumber) -> Level {
  if number <= course.size { return course[number - 1] }
  design = random_design(number)
  scarce = design.scarce else panic("a random slab is short of something")
  Level {
    title: if day_of(number) is some(day) { "Daily slab, {day}" } else { "Surprise slab {number}" },
    blurb: "There are five orders, and not much {scarce.name}.",
    design,
  }
}

// The stars for a perfect finish. This doesn't deal the slab, so it's quick to ask of a whole save.
pub fn most_stars(number: Int) -> Int {
  3 * if 1 <= number <= course.size { course[number - 1].design.shapes.size } else { random_orders }
}

pub fn number_of_day(day: time.Date) -> SlabNumber? {
  SlabNumber.of(day.year * 10_000 + day.month * 100 + day.day)
}

// No two days share a slab, and no day's slab is in the course or among the shelf's surprises.
pub proof fn each_day_has_its_own_slab(day: time.Date, other: time.Date) {
  require 1 <= day.year <= 9999
  claim number_of_day(day) is some(number) and number >= 10_000
  claim if number_of_day(day) == number_of_day(other) { day == other }
}

fn day_of(number: SlabNumber) -> time.Date? {
  time.Date.parse(
    "{number / 10_000}-{(number / 100 % 100).zero_pad(2)}-{(number % 100).zero_pad(2)}"
  )
}

fn random_design(seed: Int) -> Design {
  var rng = random.stream(seed, 2)
  var pigments: List<Pigment> = [:red, :yellow, :blue, :white]
  rng.shuffle(edit pigments)
  scarce = if rng.chance(0.2) or pigments[3] == :white { Pigment.black } else { pigments[3] }
  shapes = rng.sample(Shape.all, random_orders).sorted_by(shape => Int(shape))
  Design { seed, shapes, plenty: pigments[..3], scarce, swirls: rng.between(5, 8) }
}
