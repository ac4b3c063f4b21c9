// The caterer's orders, from the easiest to the hardest.
import ./block { Block, Cherry, Trinket, rectangle, regular }
import ./slice { Point, Slice }
import ./tub { Tub }

// One carving has to pass in all of `tubs`. `solution` earns every star, and gives the hints.
pub data Order {
  key id: Text,
  title: Text,
  note: Text,
  block: Block,
  tubs: List<Tub>,
  cuts: Size,
  percent_to_keep: Int,
  solution: List<Slice>,
}

pub const orders: List<Order> = [
  Order {
    id: "tea",
    title: "Afternoon tea",
    note: "I need this to float with its cherry dry and its stem straight up. Try taking off a corner.",
    block: Block { corners: rectangle(210.0, 140.0), cherry: Cherry(Point(28, 38), -25.0) },
    tubs: [:fierce],
    cuts: 3,
    percent_to_keep: 85,
    solution: [Slice.at(308, 69)],
  },
  Order {
    id: "picnic",
    title: "The picnic",
    note: "A wedge was all we had left. Even a small corner can swing it a long way.",
    block: Block { corners: regular(3, 132.0, 180.0), cherry: Cherry(Point(-42, -4), 90.0) },
    tubs: [:fierce],
    cuts: 2,
    percent_to_keep: 90,
    solution: [Slice.at(64, 86)],
  },
  Order {
    id: "ski",
    title: "Ski club supper",
    note: "Upright, but drowning. A peak stands taller out of the brine than a plateau does.",
    block: Block { corners: rectangle(210.0, 150.0), cherry: Cherry(Point(0, 40), 0.0) },
    tubs: [:salty],
    cuts: 3,
    percent_to_keep: 88,
    solution: [Slice.at(340, 74), Slice.at(39, 88)],
  },
  Order {
    id: "fete",
    title: "The village fête",
    note: "We're nearly out of salt, so only a sixth of the ice will show. Make it the right sixth.",
    block: Block { corners: rectangle(190.0, 170.0), cherry: Cherry(Point(34, 56), -30.0) },
    tubs: [:mild],
    cuts: 2,
    percent_to_keep: 90,
    solution: [Slice.at(299, 82)],
  },
  Order {
    id: "toast",
    title: "Champagne toast",
    note: "A cork flew into the mold, and it wants to be on top. So does the cherry.",
    block: Block {
      corners: regular(8, 122.0, 22.5),
      cherry: Cherry(Point(-68, 34), 65.0),
      trinkets: [Trinket(:cork, Point(20, 62), 20)],
    },
    tubs: [:bitter],
    cuts: 2,
    percent_to_keep: 88,
    solution: [Slice.at(265, 81)],
  },
  Order {
    id: "whisky",
    title: "Whisky tasting",
    note: "Somebody froze a whisky stone in this one. It drags its side down.",
    block: Block {
      corners: rectangle(200.0, 160.0),
      cherry: Cherry(Point(-30, 46), 25.0),
      trinkets: [Trinket(:stone, Point(-62, -10), 17)],
    },
    tubs: [:bitter],
    cuts: 3,
    percent_to_keep: 80,
    solution: [Slice.at(229, 73), Slice.at(58, 81)],
  },
  Order {
    id: "twins",
    title: "The twins' party",
    note: "Two tubs, one carving. It has to float right in both, or there will be tears.",
    block: Block { corners: regular(6, 122.0, 30.0), cherry: Cherry(Point(22, 70), -18.0) },
    tubs: [:salty, :fierce],
    cuts: 3,
    percent_to_keep: 88,
    solution: [Slice.at(6, 92), Slice.at(113, 91)],
  },
  Order {
    id: "fencing",
    title: "Fencers' dinner",
    note: "They'll be watching, and they expect it done in a single stroke. Ice likes to lie flat.",
    block: Block { corners: rectangle(190.0, 160.0), cherry: Cherry(Point(60, 12), -80.0) },
    tubs: [:bitter],
    cuts: 1,
    percent_to_keep: 70,
    solution: [Slice.at(92, 43)],
  },
  Order {
    id: "acrobats",
    title: "Acrobats' ball",
    note: "This one froze upside down. Clear its way of resting places, and it will somersault.",
    block: Block {
      corners: regular(5, 126.0, 0.0),
      cherry: Cherry(Point(34, -60), -150.0),
      trinkets: [Trinket(:stone, Point(18, 34), 18)],
    },
    tubs: [:fierce],
    cuts: 4,
    percent_to_keep: 65,
    solution: [Slice.at(70, 54), Slice.at(335, 65), Slice.at(256, 98)],
  },
  Order {
    id: "wedding",
    title: "The wedding",
    note: "A plain square, three tubs, and the bride's mother. The salty tub is the stubborn one.",
    block: Block { corners: rectangle(180.0, 180.0), cherry: Cherry(Point(-58, 58), 45.0) },
    tubs: [:salty, :bitter, :fierce],
    cuts: 4,
    percent_to_keep: 65,
    solution: [Slice.at(228, 29), Slice.at(9, 89)],
  },
]
