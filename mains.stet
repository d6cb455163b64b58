// Sends commands over power wiring as orderings of tones, which survive both a constant whine and
// sudden clicks.

pub module

import ./bits { has_bit }
import ./codewords { Codewords, slots_apart, uses_each_tone_once }
import ./fit { are_full, count_faults, count_missing, count_stray, faults_are_missing_or_stray }
import ./grid
import ./marker { frame_start, is_in_message, marker_slot, message_size }
import ./receiver
import ./scoring { Scorer }
import ./search
import ./shortcut { Shortcut }
import ./wire

pub type ToneCount = grid.ToneCount
pub type Distance = codewords.Distance
pub type Grid = grid.Grid
pub type GridError = grid.GridError
pub type SlotError = grid.SlotError
pub type Jamming = grid.Jamming
pub type Receiver = receiver.Receiver
pub type IgnoreError = receiver.IgnoreError
pub type Report = receiver.Report
pub type Delivery = receiver.Delivery
pub type Loss = receiver.Loss
pub type Wire = wire.Wire
pub type Noise = wire.Noise
pub type Charger = wire.Charger
pub type Dimmer = wire.Dimmer
pub type Tone = wire.Tone
pub type Period = wire.Period
pub type Chance = wire.Chance

// A codeword for each command. Commands are numbered from 0.
pub type Codebook { code: Codewords, scorer: Scorer, shortcut: Shortcut }
  claim identical(@scorer.code, @code) and identical(@shortcut.code, @code)

pub type CommandCount = Int where 1 <= it <= 1 << 56

// How many shuffles in a row may fail before the search for codewords gives up.
pub const default_patience = 10_000

// impossible has a count that no code can exceed, though there may be none that reaches it.
// not_found has how many codewords were found.
pub type BuildError = impossible(Int) | not_found(Size)

BuildError is Shown {
  fn text(self) -> Text {
    match self {
      :impossible(most) => "no code with these tones and this distance has over {most} codewords"
      :not_found(found) => "the search ran out of patience after {found} codewords"
    }
  }
}

// Builds a codebook whose codewords differ in at least `distance` slots. A command's codeword
// depends only on the tones and the distance, so commands can be added without changing the earlier
// ones. Every pair is checked, so the time grows with the square of `commands`.
pub fn Codebook.new(
  tones: ToneCount,
  distance: Distance,
  commands: CommandCount,
  patience: Size = default_patience,
) -> Codebook fails BuildError {
  claim if succeeds {
    result.tones() == tones and result.distance() == distance and result.commands() == commands
  }

  claim if fails :impossible(most) { most < commands }
  claim if fails :not_found(found) { found < commands }

  if search.upper_bound(tones, distance) is some(most) and commands > most {
    fail :impossible(most)
  }

  code = search.collect(tones, distance, commands, patience)
  if code.words.size < commands { fail :not_found(code.words.size) }
  codebook_for(code)
}

// Builds the codebook with the largest distance at which `new` finds enough codewords.
pub fn Codebook.strongest(tones: ToneCount, commands: CommandCount) -> Codebook fails BuildError {
  claim if succeeds { result.tones() == tones and result.commands() == commands }
  claim if succeeds { 2 <= result.distance() <= tones }
  claim if succeeds {
    Codebook.new(tones, result.distance(), commands) returns book and identical(book, result)
  }

  claim every distance in 2..tones + 1 {
    if Codebook.new(tones, distance, commands) returns _ {
      succeeds and result.distance() >= distance
    }
  }

  for distance in reverse 3..tones + 1 {
    return Codebook.new(tones, distance, commands) catch _ { continue }
  }

  // Any two orderings differ in two slots, so there's nothing weaker to try.
  Codebook.new(tones, 2, commands)
}

pub type TableError = empty | not_an_ordering(Size) | too_close(Size, Size)

TableError is Shown {
  fn text(self) -> Text {
    match self {
      :empty => "the table has no codewords"
      :not_an_ordering(command) => "codeword {command} doesn't use each tone exactly once"
      :too_close(a, b) => "codewords {a} and {b} differ in fewer slots than the distance"
    }
  }
}

// Makes a codebook from your own table, which lists the tone for each slot of each command.
pub fn Codebook.of(tones: ToneCount, distance: Distance, table: [List<u8>]) -> Codebook
    fails TableError {
  claim succeeds == is_code(table, tones, distance)
  claim if succeeds {
    result.tones() == tones
      and result.distance() == distance
      and result.commands() == table.size
      and every command, word in table { result.codeword(command) == word }
  }

  // An error points at a real fault in the table.
  claim if fails :empty { table.is_empty() }
  claim if fails :not_an_ordering(command) {
    command < table.size and not uses_each_tone_once(table[command], tones)
  }

  claim if fails :too_close(earlier, later) {
    earlier < later < table.size and slots_apart(table[earlier], table[later]) < distance
  }

  if table.is_empty() { fail :empty }
  var code = Codewords.new(tones, distance)
  for command, word in table {
    invariant code.words == table[..command]

    match code.add(word) {
      none => {}
      some(:not_an_ordering) => fail :not_an_ordering(command)
      some(:too_close_to(earlier)) => fail :too_close(earlier, command)
    }
  }

  codebook_for(code)
}

// The table has a codeword, and keeps both of a code's rules.
pub spec fn is_code(table: [List<u8>], tones: Int, distance: Int) -> Bool {
  not table.is_empty()
    and (every word in table { uses_each_tone_once(word, tones) })
    and every later in 0..table.size {
      every earlier in 0..later { slots_apart(table[earlier], table[later]) >= distance }
    }
}

fn codebook_for(take code: Codewords) -> Codebook {
  Codebook { scorer: Scorer.new(code), shortcut: Shortcut.new(code), code }
}

pub fn Codebook.tones(self) -> ToneCount { @code.tones }

// Any two codewords differ in at least this many slots.
pub fn Codebook.distance(self) -> Distance { @code.distance }

pub fn Codebook.commands(self) -> Size { @code.words.size }

// Returns the tone to send in each slot.
pub fn Codebook.codeword(self, command: Size) -> [u8] {
  require command < @commands()

  @code.words[command]
}

// Returns the grid that a quiet wire would deliver.
pub fn Codebook.encode(self, command: Size) -> Grid {
  require command < @commands()
  claim result.tones == @tones()
  claim every tone in 0..@tones() {
    every slot in 0..@tones() { result.has(tone, slot) == (@codeword(command)[slot] == tone) }
  }

  var frame = Grid.silent(@tones())
  for slot, tone in @codeword(command) { frame.set(tone, slot) }
  frame
}

// Returns the slots to send to a receiver that doesn't know where frames start: a silent slot,
// every tone twice, a silent slot and the codeword.
pub fn Codebook.message(self, command: Size) -> List<u64> {
  require command < @commands()
  claim result.size == 3 * @tones() + 2
  claim every at, slot in result {
    every tone in 0..64 {
      has_bit(slot, tone) == is_in_message(@codeword(command), tone, at)
    }
  }

  var slots = List.filled(message_size(@tones()), u64(0))
  for tone in 0..@tones() {
    invariant every at, slot in slots {
      slot == if 1 <= at <= 2 * tone { u64(1) << ((at - 1) / 2) } else { 0 }
    }

    slots[marker_slot(tone)] = u64(1) << tone
    slots[marker_slot(tone) + 1] = u64(1) << tone
  }

  for slot, tone in @codeword(command) { slots[frame_start(@tones()) + slot] = u64(1) << tone }
  slots
}

// How the grid differs from the command's codeword. Outside the jamming, `missing` counts the tones
// that were sent and not heard, and `stray` those that were heard and not sent.
pub data Interference { jamming: Jamming, missing: Size = 0, stray: Size = 0 }

Interference is Shown {
  fn text(self) -> Text {
    var description = "{@jamming}"
    if @missing > 0 {
      description.add("; {@missing.with_noun("missing tone", "missing tones")}")
    }

    if @stray > 0 {
      description.add("; {@stray.with_noun("stray tone", "stray tones")}")
    }

    description
  }
}

pub data Reception { command: Size, interference: Interference }

// - exact: the grid is this command's codeword plus jamming, and no other's. An idle wire can give
//   this too, if as many lines are jammed as there are tones.
// - nearest: this command fits best, but tones are missing or stray. Noise on an idle wire can give
//   this too, so look at how many before you act on it.
// - undecodable: several commands tie.
pub type Decoded = exact(Reception) | nearest(Reception) | undecodable(Jamming)

pub fn Codebook.decode(self, heard: Grid) -> Decoded {
  require heard.tones == @tones()
  claim never panics
  claim terminates
  claim match result {
    :exact(got) => @is_reception(got, heard) and @faults(got.command, heard) == 0
    :nearest(got) => @is_reception(got, heard) and @faults(got.command, heard) > 0
    :undecodable(shown) => shown == heard.jamming()
      and every command in 0..@commands() { not @fits_best(command, heard) }
  }

  jamming = heard.jamming()
  best = @best_fit(heard, jamming) else return :undecodable(jamming)
  reception = Reception {
    command: best.command,
    interference: Interference { jamming, missing: best.missing, stray: best.stray },
  }

  if best.faults() == 0 { :exact(reception) } else { :nearest(reception) }
}

// A command, and how its codeword differs from a grid outside the lines that were left out.
internal data BestFit { command: Size, missing: Size = 0, stray: Size = 0 }

internal fn BestFit.faults(self) -> Int { @missing + @stray }

// Finds the command that fits best outside these lines, or none if several tie.
internal inline fn Codebook.best_fit(self, heard: Grid, left_out: Jamming) -> BestFit? {
  require heard.tones == @tones()
  proved require are_full(heard, left_out)
  claim never panics
  claim terminates
  claim match result {
    some(best) => @fits_best_outside(best.command, heard, left_out)
      and best.missing == count_missing(@codeword(best.command), heard)
      and best.stray == count_stray(@codeword(best.command), heard, left_out)
      and best.faults() == count_faults(@codeword(best.command), heard, left_out)
    none => every command in 0..@commands() { not @fits_best_outside(command, heard, left_out) }
  }

  best = try (@shortcut.best(@code, heard, left_out) else @scorer.best(heard, left_out))
  command = best.command
  proof faults_are_missing_or_stray(@codeword(command), heard, left_out)
  if best.faults == 0 { return BestFit { command } }

  // The cells that are left out are all heard, so none of them is counted here.
  var missing = 0
  for slot, tone in @codeword(command) {
    invariant missing == count_missing(@codeword(command)[..slot], heard)

    missing += Int(not heard.has(tone, slot))
  }

  BestFit { command, missing, stray: best.faults - missing }
}

internal spec fn Codebook.fits_best_outside(
  self,
  command: Int,
  heard: Grid,
  lines: Jamming,
) -> Bool {
  fit.fits_best(@code.words, command, heard, lines)
}

// Counts the cells, outside the jamming that the grid shows, where it differs from the codeword.
pub spec fn Codebook.faults(self, command: Int, heard: Grid) -> Int {
  require 0 <= command < @commands()

  count_faults(@codeword(command), heard, heard.jamming())
}

pub spec fn Codebook.fits_best(self, command: Int, heard: Grid) -> Bool {
  0 <= command < @commands() and every other in 0..@commands() {
    other == command or @faults(command, heard) < @faults(other, heard)
  }
}

// The command fits better than any other, and the interference is how the grid differs from it.
pub spec fn Codebook.is_reception(self, got: Reception, heard: Grid) -> Bool {
  @fits_best(got.command, heard)
    and got.interference.jamming == heard.jamming()
    and got.interference.missing == count_missing(@codeword(got.command), heard)
    and got.interference.stray == count_stray(@codeword(got.command), heard, heard.jamming())
}
