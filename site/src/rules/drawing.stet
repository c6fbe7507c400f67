// The player's ramps, and the bottle of ink that pays for them.
import ./ramp { Peg, Ramp, are_same_lines, picture_has_no_history, picture_of }

pub type Ink = Int where 0 <= it <= 999
pub type Refusal = blocks_hatch | already_drawn | out_of_ink

pub type Drawing {
  pub readonly ramps: List<Ramp>,
  pub readonly bottle: Ink,
  pub readonly ink_left: Int,
  hatches: List<Peg>,
}
  // Every unit of ink is either in the bottle or in a ramp, and the bottle is never overdrawn.
  claim @ink_left + ink_in(@ramps) == @bottle
  claim @ink_left >= 0
  // No ramp covers a hatch, and none is paid for twice.
  claim every ramp in @ramps {
    every hatch in @hatches { not ramp.crowds(hatch) }
  }
  claim every later in 0..@ramps.size {
    every earlier in 0..later { not @ramps[earlier].is_same_as(@ramps[later]) }
  }

spec fn ink_in(ramps: [Ramp]) -> Int { ramps.sum(ramp => ramp.cost()) }

// Ramps have to keep clear of the hatches, so that no parcel starts out inside one.
pub fn Drawing.new(bottle: Ink, hatches: [Peg]) -> Drawing {
  Drawing { ramps: [], bottle, ink_left: bottle, hatches }
}

pub fn Drawing.ink_used(self) -> Int {
  claim result == ink_in(@ramps)

  @bottle - @ink_left
}

fn Drawing.blocks_hatch(self, ramp: Ramp) -> Bool { @hatches.any(hatch => ramp.crowds(hatch)) }

pub fn Drawing.has(self, ramp: Ramp) -> Bool { @ramps.any(other => other.is_same_as(ramp)) }

pub fn Drawing.looks_like(self, other: Drawing) -> Bool {
  claim result == are_same_lines(@ramps, other.ramps)

  proof if are_same_lines(@ramps, other.ramps) { picture_has_no_history(@ramps, other.ramps) }
  picture_of(@ramps) == picture_of(other.ramps)
}

pub fn Drawing.add(edit self, ramp: Ramp) {
  spec has_room = not old @blocks_hatch(ramp) and not old @has(ramp)
  claim succeeds == (has_room and ramp.cost() <= old @ink_left)
  claim if succeeds {
    @ramps == old @ramps + [ramp] and @ink_left == old @ink_left - ramp.cost()
  }

  claim if fails { identical(self, old self) }

  if @blocks_hatch(ramp) { fail Refusal.blocks_hatch }
  if @has(ramp) { fail Refusal.already_drawn }
  if ramp.cost() > @ink_left { fail Refusal.out_of_ink }
  @ramps.push(ramp)
  @ink_left -= ramp.cost()
}

pub fn Drawing.erase(edit self, index: Int) {
  require 0 <= index < @ramps.size
  claim @ramps == (old @ramps)[..index] + (old @ramps)[index + 1..]
  claim @ink_left == old @ink_left + (old @ramps)[index].cost()

  erased = @ramps.remove(index)
  @ink_left += erased.cost()
}

// No detour of drawing and erasing can gain or lose ink: the same ramps leave the same amount.
pub proof fn ink_has_no_history(direct: Drawing, roundabout: Drawing) {
  require direct.bottle == roundabout.bottle
  require is_permutation(direct.ramps, roundabout.ramps)
  claim direct.ink_left == roundabout.ink_left
}
