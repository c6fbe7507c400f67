import ../rules/ambassador { Ambassador }

pub const paper = "#f8f0dc"
pub const ink = "#1b2350"
pub const pencil = "#8d8268"
pub const wood = "#3a2a26"
pub const brass = "#c9a254"
pub const wrapping = "#e3b877"
pub const alarm = "#b3122b"
pub const white = "#fffdf6"

// This is dark enough to carry white lettering.
pub table color_of(owner: Ambassador) -> Literal {
  :plumb  => "#cf3f5c"
  :oolu   => "#0b8388"
  :krabb  => "#c2600a"
  :tock   => "#336bd0"
  :vesper => "#8a48c4"
  :blorp  => "#47851a"
}

pub table tint_of(owner: Ambassador) -> Literal {
  :plumb  => "#fbdfe0"
  :oolu   => "#d2f0ea"
  :krabb  => "#fde5c2"
  :tock   => "#dae7fb"
  :vesper => "#ebdef8"
  :blorp  => "#e2f2c8"
}
