// A home's power wiring, simulated a slot at a time.
import random
import ./grid { Grid, Jamming, ToneCount, has_bit, max_tones }

pub type Tone = Int where 0 <= it < max_tones
pub type Period = Int where it >= 1
pub type Chance = F64 where 0.0 <= it <= 1.0

// A charger drowns its tone all the time. One above a frame's tones doesn't disturb it.
pub data Charger { tone: Tone }

// A dimmer switches at the same point of each mains cycle. It's quiet for `delay` slots, and then
// drowns every tone for one slot in each `period`.
pub data Dimmer { period: Period, delay: Size = 0 }

// The chances are for each cell: that a tone which was sent isn't heard, and the other way around.
pub data Noise {
  chargers: List<Charger> = [],
  dimmers: List<Dimmer> = [],
  missing_chance: Chance = 0.0,
  stray_chance: Chance = 0.0,
}

// Frames follow each other with no gap, so a dimmer's clicks drift through them.
pub type Wire { noise: Noise, rng: random.Rng, slots_passed: Int = 0 }

// The seed decides which tones go missing or stray, so a run can be repeated.
pub fn Wire.new(take noise: Noise, seed: Int = 0) -> Wire {
  claim identical(result.noise, noise) and result.slots_passed == 0

  Wire { noise, rng: random.new(seed) }
}

// Returns what a receiver hears when this frame is sent next.
pub fn Wire.carry(edit self, sent: Grid) -> Grid {
  spec start = old @slots_passed

  claim result.tones == sent.tones
  claim @slots_passed == start + sent.tones and identical(@noise, old @noise)

  // A drowned cell is always heard, and without hiss no other cell changes.
  claim every tone in 0..sent.tones {
    every slot in 0..sent.tones {
      if @noise.drowns(tone, start + slot) {
        result.has(tone, slot)
      } else if @noise.missing_chance == 0.0 and @noise.stray_chance == 0.0 {
        result.has(tone, slot) == sent.has(tone, slot)
      } else {
        true
      }
    }
  }

  var heard = sent
  if @noise.missing_chance > 0.0 or @noise.stray_chance > 0.0 { @add_hiss(edit heard) }

  var jamming = Jamming {}
  for done, charger in @noise.chargers {
    invariant every tone in 0..max_tones {
      has_bit(jamming.tones, tone) == any each in @noise.chargers[..done] { each.tone == tone }
    }

    jamming.tones |= u64(1) << charger.tone
  }

  for done, dimmer in @noise.dimmers {
    invariant every slot in 0..sent.tones {
      has_bit(jamming.slots, slot)
        == any each in @noise.dimmers[..done] { each.clicks_at(start + slot) }
    }

    jamming.slots |= dimmer.clicks(@slots_passed, sent.tones)
  }

  heard.jam(jamming)
  @slots_passed += sent.tones
  heard
}

// Time is counted in slots, from the start of the wire's first frame.
spec fn Noise.drowns(self, tone: Int, time: Int) -> Bool {
  (any charger in @chargers { charger.tone == tone })
    or any dimmer in @dimmers { dimmer.clicks_at(time) }
}

spec fn Dimmer.clicks_at(self, time: Int) -> Bool {
  time >= @delay and (time - @delay) % @period == 0
}

fn Wire.add_hiss(edit self, edit frame: Grid) {
  for slot in 0..frame.tones {
    for tone in 0..frame.tones {
      was_sent = frame.has(tone, slot)
      chance = if was_sent { @noise.missing_chance } else { @noise.stray_chance }
      if @rng.chance(chance) { frame.set(tone, slot, not was_sent) }
    }
  }
}

// Returns a bit for each click in the `count` slots from `start` on.
fn Dimmer.clicks(self, start: Int, count: ToneCount) -> u64 {
  claim every slot in 0..count { has_bit(result, slot) == @clicks_at(start + slot) }

  var mask: u64 = 0
  for slot in 0..count {
    elapsed = start + slot - @delay
    if elapsed >= 0 and elapsed % @period == 0 { mask |= u64(1) << slot }
  }

  mask
}
