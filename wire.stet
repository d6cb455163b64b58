// A home's power wiring, simulated a slot at a time.
import random
import ./bits { has_bit, low_bits }
import ./grid { Grid, SlotError, ToneCount, max_tones }

pub type Tone = Int where 0 <= it < max_tones
pub type Period = Int where it >= 1
pub type Chance = F64 where 0.0 <= it <= 1.0

// A charger drowns its tone all the time. One above the tones in use has no effect.
pub data Charger { tone: Tone }

// A dimmer switches at the same point of each mains cycle. It's quiet for `delay` slots, and then
// drowns every tone for one slot in each `period`.
pub data Dimmer { period: Period, delay: Size = 0 }

// The chances are for each cell: that a tone which was sent isn't heard, and the other way around.
pub data Noise {
  chargers: List<Charger> = [],
  dimmers: List<Dimmer> = [],
  missing_chance: Chance = 0.0,
  stray_chance: Chance = 0.0,
}

// Frames and runs follow each other with no gap, so a dimmer's clicks drift through them.
pub type Wire { noise: Noise, rng: random.Rng, slots_passed: Int = 0 }

// The seed decides which tones go missing or stray, so a run can be repeated.
pub fn Wire.new(take noise: Noise, seed: Int = 0) -> Wire {
  claim identical(result.noise, noise) and result.slots_passed == 0

  Wire { noise, rng: random.new(seed) }
}

// Returns what a receiver hears when this frame is sent next.
pub fn Wire.carry(edit self, sent: Grid) -> Grid {
  spec start = old @slots_passed

  claim result.tones == sent.tones
  claim @slots_passed == start + sent.tones and identical(@noise, old @noise)

  // A drowned cell is always heard, and without hiss no other cell changes.
  claim every tone in 0..sent.tones {
    every slot in 0..sent.tones {
      if @noise.drowns(tone, start + slot) {
        result.has(tone, slot)
      } else if @noise.missing_chance == 0.0 and @noise.stray_chance == 0.0 {
        result.has(tone, slot) == sent.has(tone, slot)
      } else {
        true
      }
    }
  }

  whines = @noise.whines()
  var heard = sent
  for slot, word in sent.slots() {
    invariant @slots_passed == start + slot and identical(@noise, old @noise)
    invariant every done in 0..slot {
      @noise.may_give(heard.slots()[done], sent.slots()[done], sent.tones, start + done)
    }

    heard.set_slot(slot, @carry_slot(sent.tones, whines, word))
  }

  heard
}

// Returns what a receiver hears when this run of slots is sent next. It may have any length.
pub fn Wire.carry_slots(edit self, tones: ToneCount, sent: [u64]) -> List<u64> fails SlotError {
  spec start = old @slots_passed

  claim succeeds == every word in sent { word < 1 << tones }
  claim if fails { identical(self, old self) }
  claim if succeeds {
    @slots_passed == start + sent.size
      and identical(@noise, old @noise)
      and result.size == sent.size
      and every slot, heard in result { @noise.may_give(heard, sent[slot], tones, start + slot) }
  }

  if sent.find_where(word => word > low_bits(tones)) is some(slot) { fail :unknown_tone(slot) }

  whines = @noise.whines()
  var heard = List<u64>()
  for slot, word in sent {
    invariant every done in 0..slot {
      @noise.may_give(heard[done], sent[done], tones, start + done)
    }

    heard.push(@carry_slot(tones, whines, word))
  }

  heard
}

// Every slot goes through here, so it doesn't matter how they're split into runs and frames.
inline fn Wire.carry_slot(edit self, tones: ToneCount, whines: u64, sent: u64) -> u64 {
  proved require sent <= low_bits(tones), @noise.has_whines(whines)
  claim @slots_passed == old @slots_passed + 1 and identical(@noise, old @noise)
  claim @noise.may_give(result, sent, tones, old @slots_passed)

  var heard = sent

  // A click hides its slot's hiss, which is drawn all the same.
  if @noise.missing_chance > 0.0 or @noise.stray_chance > 0.0 {
    for tone in 0..tones {
      invariant heard <= low_bits(tones)

      chance = if has_bit(sent, tone) { @noise.missing_chance } else { @noise.stray_chance }
      heard ^= u64(@rng.chance(chance)) << tone
    }
  }

  is_click = @noise.dimmers.any(dimmer => dimmer.is_clicking(@slots_passed))
  @slots_passed += 1
  if is_click { low_bits(tones) } else { heard | (whines & low_bits(tones)) }
}

// A drowned tone is always heard, and without hiss no other tone changes.
spec fn Noise.may_give(self, heard: u64, sent: u64, tones: ToneCount, time: Int) -> Bool {
  heard <= low_bits(tones) and every tone in 0..tones {
    if @drowns(tone, time) {
      has_bit(heard, tone)
    } else {
      @missing_chance != 0.0 or @stray_chance != 0.0 or has_bit(heard, tone) == has_bit(sent, tone)
    }
  }
}

spec fn Noise.has_whines(self, whines: u64) -> Bool {
  every tone in 0..max_tones {
    has_bit(whines, tone) == any charger in @chargers { charger.tone == tone }
  }
}

// Time is counted in slots, from the wire's first.
spec fn Noise.drowns(self, tone: Int, time: Int) -> Bool {
  (any charger in @chargers { charger.tone == tone })
    or any dimmer in @dimmers { dimmer.clicks_at(time) }
}

spec fn Dimmer.clicks_at(self, time: Int) -> Bool {
  time >= @delay and (time - @delay) % @period == 0
}

// Returns a bit for each tone that a charger drowns.
fn Noise.whines(self) -> u64 {
  claim @has_whines(result)

  var whines: u64 = 0
  for charger in @chargers { whines |= u64(1) << charger.tone }

  whines
}

fn Dimmer.is_clicking(self, time: Int) -> Bool {
  elapsed = time - @delay
  elapsed >= 0 and elapsed % @period == 0
}
