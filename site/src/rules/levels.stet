// The levels, in the order that they're meant to be played.
import ./level { Level, Parcel }
import ./ramp { line, peg }

pub const level_count = 12

pub type LevelNumber = Int where 1 <= it <= level_count

pub fn level_at(number: LevelNumber) -> Level { levels[number - 1] }
pub fn total_par() -> Int { levels.sum(level => level.par()) }

const levels: List<Level> = [
  Level {
    title: "Two Sides to Everything",
    memo: "Dame Plumb’s mail falls down. Envoy Oolu’s falls up. Happily, a ramp has two sides.",
    parcels: [
      Parcel { owner: :plumb, hatch: peg(10, 5), tray: peg(22, 24), limit: 15 },
      Parcel { owner: :oolu, hatch: peg(14, 19), tray: peg(2, 0), limit: 14 },
    ],
    bottle: 30,
    plan: [line(9, 10, 15, 13)],
  },
  Level {
    title: "A Sideways Glance",
    memo: "Consul Krabb is certain that the right-hand wall is the floor. It would be rude to argue.",
    parcels: [
      Parcel { owner: :plumb, hatch: peg(17, 7), tray: peg(9, 22), limit: 15 },
      Parcel { owner: :krabb, hatch: peg(4, 15), tray: peg(24, 5), limit: 15 },
    ],
    bottle: 30,
    plan: [line(13, 16, 18, 10)],
  },
  Level {
    title: "Handle with Care",
    memo: "Teacups for one and a bottled cloud for the other. Break a long fall into short ones.",
    parcels: [
      Parcel { owner: :plumb, hatch: peg(10, 3), tray: peg(22, 23), limit: 12 },
      Parcel { owner: :oolu, hatch: peg(15, 20), tray: peg(2, 5), limit: 11 },
    ],
    bottle: 30,
    plan: [line(8, 9, 10, 10), line(13, 16, 17, 18)],
  },
  Level {
    title: "The Partition",
    memo: "Krabb and Tock aren’t speaking, and have had a wall put up. Their mail must share the gap.",
    parcels: [
      Parcel { owner: :krabb, hatch: peg(2, 8), tray: peg(22, 22), limit: 12 },
      Parcel { owner: :tock, hatch: peg(21, 11), tray: peg(0, 2), limit: 14 },
    ],
    girders: [line(12, 0, 12, 7), line(12, 17, 12, 24)],
    bottle: 30,
    plan: [line(6, 7, 7, 10), line(16, 16, 13, 11)],
  },
  Level {
    title: "Three’s a Summit",
    memo: "Three guests, and one small budget. A ramp that helps one parcel is in another’s way.",
    parcels: [
      Parcel { owner: :plumb, hatch: peg(6, 8), tray: peg(13, 24), limit: 14 },
      Parcel { owner: :oolu, hatch: peg(11, 19), tray: peg(2, 9), limit: 9 },
      Parcel { owner: :krabb, hatch: peg(6, 18), tray: peg(24, 6), limit: 14 },
    ],
    bottle: 45,
    plan: [line(17, 13, 15, 19), line(5, 13, 12, 14)],
  },
  Level {
    title: "A Matter of Inclination",
    memo: "Nuncio Vesper sleeps in the top right corner, and expects all things to fall toward it.",
    parcels: [
      Parcel { owner: :plumb, hatch: peg(10, 8), tray: peg(21, 24), limit: 12 },
      Parcel { owner: :vesper, hatch: peg(3, 18), tray: peg(21, 16), limit: 13 },
    ],
    bottle: 35,
    plan: [line(8, 12, 14, 17), line(15, 19, 18, 19)],
  },
  Level {
    title: "Return to Sender",
    memo: "Attaché Blorp wraps everything in jelly. Allow for the bounce.",
    parcels: [
      Parcel { owner: :oolu, hatch: peg(14, 17), tray: peg(2, 0), limit: 13 },
      Parcel { owner: :blorp, hatch: peg(22, 9), tray: peg(6, 17), limit: 13 },
    ],
    bottle: 30,
    plan: [line(12, 10, 9, 8), line(13, 14, 18, 17)],
  },
  Level {
    title: "The Four Floors",
    memo: "Today every wall is somebody’s floor. Look for guests who could share a ramp.",
    parcels: [
      Parcel { owner: :plumb, hatch: peg(15, 2), tray: peg(22, 14), limit: 13 },
      Parcel { owner: :oolu, hatch: peg(16, 16), tray: peg(7, 0), limit: 12 },
      Parcel { owner: :krabb, hatch: peg(3, 7), tray: peg(19, 20), limit: 15 },
      Parcel { owner: :tock, hatch: peg(17, 9), tray: peg(0, 2), limit: 15 },
    ],
    bottle: 40,
    plan: [line(12, 5, 17, 7), line(7, 6, 9, 12)],
  },
  Level {
    title: "The Glassware Treaty",
    memo: "The delegates have agreed to exchange chandeliers. A glancing blow is a gentle one.",
    parcels: [
      Parcel { owner: :plumb, hatch: peg(14, 5), tray: peg(7, 24), limit: 11 },
      Parcel { owner: :oolu, hatch: peg(15, 22), tray: peg(22, 13), limit: 11 },
      Parcel { owner: :tock, hatch: peg(16, 11), tray: peg(3, 2), limit: 10 },
    ],
    bottle: 50,
    plan: [line(14, 12, 11, 7), line(16, 13, 18, 11), line(18, 19, 11, 21)],
  },
  Level {
    title: "The Ceremonial Pillar",
    memo: "It holds nothing up, but it was a gift. Send the mail around it.",
    parcels: [
      Parcel { owner: :krabb, hatch: peg(3, 15), tray: peg(13, 22), limit: 13 },
      Parcel { owner: :vesper, hatch: peg(2, 21), tray: peg(22, 9), limit: 12 },
      Parcel { owner: :blorp, hatch: peg(17, 3), tray: peg(2, 3), limit: 10 },
    ],
    girders: [
      line(12, 10, 14, 12), line(14, 12, 12, 14), line(12, 14, 10, 12), line(10, 12, 12, 10),
    ],
    bottle: 50,
    plan: [line(6, 18, 5, 14), line(11, 7, 15, 9), line(7, 4, 4, 9)],
  },
  Level {
    title: "The State Banquet",
    memo: "Four courses, four gravities and two balconies. The soup must not be kept waiting.",
    parcels: [
      Parcel { owner: :plumb, hatch: peg(10, 8), tray: peg(20, 24), limit: 14 },
      Parcel { owner: :oolu, hatch: peg(16, 16), tray: peg(22, 1), limit: 14 },
      Parcel { owner: :krabb, hatch: peg(2, 17), tray: peg(11, 22), limit: 10 },
      Parcel { owner: :tock, hatch: peg(22, 14), tray: peg(0, 8), limit: 12 },
    ],
    girders: [line(0, 12, 4, 12), line(20, 12, 24, 12)],
    bottle: 50,
    plan: [line(5, 14, 7, 19), line(14, 14, 16, 12), line(9, 17, 15, 19)],
  },
  Level {
    title: "General Assembly",
    memo: "Nobody here agrees with anybody about which way is down. Deliver anyway.",
    parcels: [
      Parcel { owner: :oolu, hatch: peg(11, 22), tray: peg(22, 0), limit: 14 },
      Parcel { owner: :tock, hatch: peg(21, 17), tray: peg(0, 7), limit: 14 },
      Parcel { owner: :vesper, hatch: peg(2, 18), tray: peg(6, 2), limit: 13 },
      Parcel { owner: :blorp, hatch: peg(21, 6), tray: peg(18, 22), limit: 11 },
    ],
    bottle: 55,
    plan: [line(5, 11, 7, 15), line(14, 12, 15, 18), line(14, 10, 11, 10), line(11, 14, 10, 16)],
  },
]
