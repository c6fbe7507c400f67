// The embassy's guests, and the gravity that each of them insists on.
import json { Json }
import ./geometry { Vector, vector }

pub table Heading | words: Str      | x: F64 | y: F64 {
  down            | "down"          | 0.0    | 1.0
  up              | "up"            | 0.0    | -1.0
  left            | "left"          | -1.0   | 0.0
  right           | "right"         | 1.0    | 0.0
  down_left       | "down and left" | -1.0   | 1.0
  up_right        | "up and right"  | 1.0    | -1.0
}

// `pull` is in meters a second squared. `bounce` is the share of an impact's speed that the
// ambassador's parcel leaves with.
pub table Ambassador | title: Str | surname: Str | heading: Heading | pull: F64 | bounce: F64 {
  plumb              | "Dame"     | "Plumb"      | :down            | 10.0      | 0.25
  oolu               | "Envoy"    | "Oolu"       | :up              | 8.0       | 0.25
  krabb              | "Consul"   | "Krabb"      | :right           | 10.0      | 0.25
  tock               | "Legate"   | "Tock"       | :left            | 12.0      | 0.25
  vesper             | "Nuncio"   | "Vesper"     | :up_right        | 9.0       | 0.25
  blorp              | "Attaché"  | "Blorp"      | :down_left       | 9.0       | 0.65
}

pub Ambassador is Json

// The way that this ambassador calls down, one meter long.
pub fn Ambassador.down(self) -> Vector {
  spec slant = 0.7071067811865475
  claim result == match self {
    :plumb => vector(0.0, 1.0)
    :oolu => vector(0.0, -1.0)
    :krabb => vector(1.0, 0.0)
    :tock => vector(-1.0, 0.0)
    :vesper => vector(slant, -slant)
    :blorp => vector(-slant, slant)
  }

  downs[Int(self)]
}

// These are worked out at build time, which gives a proof their exact values.
const downs: List<Vector> =
  Ambassador.all.map(guest => vector(guest.heading.x, guest.heading.y).normalize_or_zero())

// The way that this ambassador calls right.
pub fn Ambassador.right(self) -> Vector { vector(@down().y, -@down().x) }
