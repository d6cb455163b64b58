// What a receiver promises under noise, and that it agrees with the plain one under any.
import random
import ./bits { low_bits }
import ./helpers { random_book, random_lines }
import ./mains { Codebook, Noise, Receiver, ToneCount, Wire }
import ./model { mask_of, plain_report }

data Sending { first_slot: Int, command: Size }

// What a sender puts on the wire, and where its messages start.
data Traffic { slots: List<u64> = [], sendings: List<Sending> = [] }

fn Traffic.send(edit self, sender: Codebook, command: Size) {
  @sendings.push(Sending { first_slot: @slots.size, command })
  @slots.append(sender.message(command))
}

// Many messages repeat the last one or follow it at once, since those are the easiest to misread.
fn random_traffic(edit rng: random.Rng, sender: Codebook, messages: Size) -> Traffic {
  var traffic = Traffic {}, command = 0
  for _ in 0..messages {
    if rng.chance(0.7) { command = rng.below(sender.commands()) }
    if rng.chance(0.5) { traffic.slots.grow_by(rng.below(4 * sender.tones()), 0) }
    traffic.send(sender, command)
  }

  traffic
}

fn jam(slots: [u64], tones: ToneCount, whines: u64, clicks: [Int]) -> List<u64> {
  var heard = slots.map(slot => slot | whines)
  for at in clicks { heard[at] = low_bits(tones) }
  heard
}

// Puts anything at all on these tones.
fn scramble(edit rng: random.Rng, slots: [u64], tones: [Int]) -> List<u64> {
  chance = rng.float()
  slots.map(slot => (slot & ~mask_of(tones)) | mask_of(tones.filter(_ => rng.chance(chance))))
}

// The detector gives a bad reading for this slot. The caller skips it, or offers it again,
// corrected.
data Misreading { at: Int, is_skipped: Bool }

fn refuse(edit receiver: Receiver, number: Int) {
  expect receiver.hear(u64(1) << 63) fails :unknown_tone(named) and named == number
}

// What comes between the traffic and a receiver. Anything at all is heard on the tones that it
// ignores, and it starts listening after `missed` slots.
data Trouble {
  whines: u64 = 0,
  clicks: List<Int> = [],
  ignored: List<Int> = [],
  missed: Size = 0,
  misreadings: List<Misreading> = [],
}

// The ignored tones, the other whines and the clicks in the slots from `first` up to `end`.
fn Trouble.lines_in(self, first: Int, end: Int) -> Int {
  (@whines | mask_of(@ignored)).count_ones() + @clicks.count(at => first <= at < end)
}

// A refusal at the first of these slots does no harm if that slot is offered again.
fn Trouble.breaks(self, first: Int, end: Int) -> Bool {
  @misreadings.any(bad => first < bad.at < end or (bad.at == first and bad.is_skipped))
}

// What a receiver reported, with each first slot as its position in the traffic.
data Findings { delivered: List<Sending> = [], garbled_at: List<Int> = [] }

fn listen(book: Codebook, heard: [u64], trouble: Trouble) -> Findings {
  var receiver = Receiver.ignoring(book, trouble.ignored), findings = Findings {}

  // Where each slot that the receiver has numbered is in the traffic.
  var accepted = List<Int>()
  for at in trouble.missed..heard.size {
    if trouble.misreadings.first_where(bad => bad.at == at) is some(bad) {
      refuse(edit receiver, accepted.size)
      if bad.is_skipped { continue }
    }

    accepted.push(at)
    match receiver.hear(heard[at]) {
      none => {}
      some(:delivered(got)) => findings.delivered.push(Sending {
        first_slot: accepted[got.first_slot],
        command: got.command,
      })
      some(:garbled(lost)) => findings.garbled_at.push(accepted[lost.first_slot])
    }
  }

  findings
}

// Rule 9 of NOTES.md.
fn Findings.check_all_were_sent(self, traffic: Traffic) {
  expect @delivered.all(got => traffic.sendings.has(got))
  expect @garbled_at.all(at => traffic.sendings.any(sent => sent.first_slot == at))
}

// Rule 10, and that a refusal partway through a message loses it.
fn Findings.check_deliveries(self, book: Codebook, traffic: Traffic, trouble: Trouble) {
  for sent in traffic.sendings {
    if sent.first_slot < trouble.missed or sent.command >= book.commands() { continue }
    end = sent.first_slot + 3 * book.tones() + 2
    lines = trouble.lines_in(sent.first_slot, end)
    if trouble.breaks(sent.first_slot, end) {
      expect not @delivered.has(sent)
    } else if lines < book.distance() and lines <= book.tones() - 2 {
      expect @delivered.count(got => got == sent) == 1
    }
  }
}

// `rng` decides what's heard on the ignored tones.
fn check_promises(edit rng: random.Rng, book: Codebook, traffic: Traffic, trouble: Trouble) {
  jammed = jam(traffic.slots, book.tones(), trouble.whines, trouble.clicks)
  findings = listen(book, scramble(edit rng, jammed, trouble.ignored), trouble)
  findings.check_all_were_sent(traffic)
  findings.check_deliveries(book, traffic, trouble)
}

test "jamming never misleads, and light jamming loses nothing" (tones: ToneCount, seed: u64) {
  var rng = random.new(seed)
  sender = random_book(edit rng, tones)
  book = Codebook.new(tones, sender.distance(), 1 + rng.below(sender.commands()))
  traffic = random_traffic(edit rng, sender, 12)

  // Half of the messages get the most clicks that are promised, and the rest get any number.
  promised = min(book.distance() - 1, tones - 2)
  whines =
    random_lines(edit rng, tones, rng.below(1 + if rng.chance(0.8) { promised } else { tones }))
  var clicks = List<Int>()
  size = 3 * tones + 2
  for sent in traffic.sendings {
    count = if rng.chance(0.5) { max(promised - whines.size, 0) } else { rng.below(size + 1) }
    clicks.append(random_lines(edit rng, size, count).map(at => sent.first_slot + at))
  }

  // Clicks fall between messages too.
  for at in 0..traffic.slots.size {
    is_between = traffic.sendings.all(sent => not (0 <= at - sent.first_slot < size))
    if is_between and rng.chance(0.3) { clicks.push(at) }
  }

  trouble = Trouble { whines: mask_of(whines), clicks, missed: rng.below(size) }
  check_promises(edit rng, book, traffic, trouble)

  // The same holds if some of those tones are ignored, and carry anything in place of a whine.
  ignored = whines[..rng.below(1 + min(whines.size, tones - 2))]
  check_promises(edit rng, book, traffic, Trouble { ..trouble, ignored })
}

// With 64 tones, no slot can be refused.
type FewerTones = Int where 2 <= it <= 63

test "refused slots never mislead, and lose only their own messages" (
  tones: FewerTones,
  seed: u64,
) {
  var rng = random.new(seed)
  book = random_book(edit rng, tones)
  traffic = random_traffic(edit rng, book, 12)
  whines = random_lines(edit rng, tones, rng.below(1 + rng.below(tones - 1)))
  ignored = whines[..rng.below(1 + whines.size)]
  clicks = random_lines(edit rng, traffic.slots.size, rng.below(4 * tones))

  // Many of them are at a message's edge, where one slot decides whether it's heard whole.
  edges = traffic.sendings.map(sent => max(sent.first_slot - 1 + rng.below(3), 0))
  positions = rng.sample(edges, 4) + random_lines(edit rng, traffic.slots.size, rng.below(8))
  misreadings = Set.of(positions).map(at => Misreading { at, is_skipped: rng.chance(0.5) })
  trouble = Trouble { whines: mask_of(whines), clicks, ignored, misreadings }
  check_promises(edit rng, book, traffic, trouble)
}

test "a sender that stops partway and stays silent never misleads" (tones: ToneCount, seed: u64) {
  var rng = random.new(seed)
  book = random_book(edit rng, tones)
  size = 3 * tones + 2
  var traffic = random_traffic(edit rng, book, 12)
  for sent in copy traffic.sendings {
    stop = size - 1 - rng.below(if rng.chance(0.7) { tones } else { size })
    for at in stop..size { traffic.slots[sent.first_slot + at] = 0 }
  }

  whines = mask_of(random_lines(edit rng, tones, rng.below(tones)))
  clicks = random_lines(edit rng, traffic.slots.size, rng.below(12 * tones))
  var receiver = Receiver.new(book)
  for slot in jam(traffic.slots, tones, whines, clicks) {
    some(:delivered(got)) = receiver.hear(slot) else continue
    expect traffic.sendings.has(Sending { first_slot: got.first_slot, command: got.command })
  }
}

test "every jamming of a small message keeps both promises" {
  set_time_limit(120s)
  (sender, book) = (Codebook.new(3, 2, 6), Codebook.new(3, 2, 3))
  command = each(0..6)
  var traffic = Traffic {}, rng = random.new(1)
  for _ in 0..2 { traffic.send(sender, command) }
  slots = List.filled_by(22, at => at)
  for whines in 0..8 {
    for pattern in 0..1 << 11 {
      clicks = slots.filter(at => (pattern >> (at % 11)) & 1 == 1)
      check_promises(edit rng, book, traffic, Trouble { whines: u64(whines), clicks })
    }
  }
}

test "every jamming of a small frame keeps both promises, whichever tones are ignored" {
  set_time_limit(120s)
  (distance, commands) = each((2, 24), (3, 12), (4, 4))
  (sender, book) = (Codebook.new(4, distance, commands), Codebook.new(4, distance, commands / 3))
  var traffic = Traffic {}, rng = random.new(1)
  for command in 0..commands { traffic.send(sender, command) }
  slots = List.filled_by(traffic.slots.size, at => at)
  for ignored in short_lists() {
    for pattern in 0..16 {
      clicks = slots.filter(at => ((pattern << 10) >> (at % 14)) & 1 == 1)
      for whines in 0..16 {
        check_promises(edit rng, book, traffic, Trouble { whines: u64(whines), clicks, ignored })
      }
    }
  }
}

// Each set of tones that a receiver with four can ignore, apart from the empty one.
fn short_lists() -> List<List<Int>> {
  [[0], [1], [2], [3], [0, 1], [0, 2], [0, 3], [1, 2], [1, 3], [2, 3]]
}

test "a click in every second slot hides every marker" {
  (tones, phase) = (each(2..=64), each(0, 1))
  book = Codebook.new(tones, tones, 1)
  clicks = List.filled_by(3 * tones + 2, at => at).filter(at => at % 2 == phase)
  var receiver = Receiver.new(book)
  for slot in jam(book.message(0), tones, 0, clicks) { expect receiver.hear(slot) is none }
}

test "a neighbor's message that ends by the middle of the frame gives no command" (
  tones: ToneCount,
  seed: u64,
) {
  var rng = random.new(seed)
  book = random_book(edit rng, tones)
  for fewer in 2..tones {
    if 3 * fewer + 2 > 2 * tones + 2 + tones / 2 { break }
    neighbor = Codebook.new(fewer, fewer, fewer)
    heard = neighbor.message(rng.below(fewer)) + List.filled(3 * tones + 2, u64(0))
    var receiver = Receiver.new(book)
    for slot in heard { expect receiver.hear(slot) is not some(:delivered(_)) }
  }
}

fn compare_with_plain_receiver(book: Codebook, slots: [u64]) {
  var receiver = Receiver.new(book), with_empty_list = Receiver.ignoring(book, [])
  for at, slot in slots {
    expected = plain_report(book, slots[..at + 1])
    expect receiver.hear(slot) == expected
    expect with_empty_list.hear(slot) == expected
  }
}

// Three messages, under heavy hiss, unsteady whines and clicks.
fn noisy_slots(edit rng: random.Rng, book: Codebook) -> List<u64> {
  tones = book.tones()
  var wire =
    Wire.new(Noise { missing_chance: 0.4 * rng.float(), stray_chance: rng.float().powi(6) })
  var heard = wire.carry_slots(tones, random_traffic(edit rng, book, 3).slots)

  // These whines start and stop, so that some fill all of a message's slots but a few.
  for tone in random_lines(edit rng, tones, rng.below(tones)) {
    for at in rng.below(heard.size / 3)..heard.size - rng.below(heard.size / 3) {
      heard[at] |= u64(1) << tone
    }
  }

  jam(heard, tones, 0, random_lines(edit rng, heard.size, rng.below(3 * tones)))
}

test "any noise is reported as the plain receiver says" (tones: ToneCount, seed: u64) {
  var rng = random.new(seed)
  book = random_book(edit rng, tones)
  compare_with_plain_receiver(book, noisy_slots(edit rng, book))
}

// Rule 14 of NOTES.md. The second receiver hears something else on the ignored tones.
test "whatever is heard on ignored tones, reports are as the plain receiver says" (
  tones: ToneCount,
  seed: u64,
) {
  var rng = random.new(seed)
  book = random_book(edit rng, tones)
  heard = noisy_slots(edit rng, book)
  ignored = random_lines(edit rng, tones, rng.below(1 + rng.below(tones - 1)))
  var receiver = Receiver.ignoring(book, ignored), second = Receiver.ignoring(book, ignored)
  for at, scrambled in scramble(edit rng, heard, ignored) {
    expected = plain_report(book, heard[..at + 1], ignored)
    expect receiver.hear(heard[at]) == expected
    expect second.hear(scrambled) == expected
  }
}

test "hiss and refused slots are reported as the plain receiver says" (
  tones: FewerTones,
  seed: u64,
) {
  var rng = random.new(seed)
  book = random_book(edit rng, tones)
  var wire = Wire.new(Noise { missing_chance: 0.4 * rng.float(), stray_chance: 0.01 })
  heard = wire.carry_slots(tones, random_traffic(edit rng, book, 4).slots)
  var receiver = Receiver.new(book), refused_at = 0
  for at, slot in heard {
    while rng.below(6 * tones) == 0 {
      refuse(edit receiver, at)
      refused_at = at
    }

    expect receiver.hear(slot) == plain_report(book, heard[..at + 1], refused_at: refused_at)
  }
}

test "every frame of four tones is judged as the plain receiver says, whichever are ignored" {
  set_time_limit(120s)
  (distance, commands) = each((3, 7), (4, 4), (9, 1))
  book = Codebook.new(4, distance, commands)
  for ignored in short_lists() {
    var rng = random.new(1)
    patterns = List.filled_by(16, slot => u64(slot)).filter(slot => slot & mask_of(ignored) == 0)
    for number in 0..patterns.size.pow(4) {
      frame = List.filled_by(4, at => patterns[number / patterns.size.pow(at) % patterns.size])
      heard = scramble(edit rng, book.message(0)[..10] + frame, ignored)
      var receiver = Receiver.ignoring(book, ignored)
      [report] = heard.filter_map(slot => receiver.hear(slot)) else panic("the marker was missed")
      expect report == plain_report(book, heard, ignored)
    }
  }
}

test "every message of two tones is judged as the plain receiver says" {
  set_time_limit(120s)
  book = Codebook.new(2, each(1, 2), 2)
  for cells in 0..1 << 16 {
    compare_with_plain_receiver(book, List.filled_by(8, at => u64((cells >> (2 * at)) & 3)))
  }
}

test "the receiver refuses every tone that it doesn't have, and takes all that it has" {
  tones = each(2..=64)
  var receiver = Receiver.new(Codebook.new(tones, tones, 1))
  expect receiver.hear(low_bits(tones)) is none
  for tone in tones..64 { expect receiver.hear(u64(1) << tone) fails :unknown_tone(1) }
}

test "a receiver can ignore all tones but two, and no more" {
  tones = each(2..=64)
  (book, all) = (Codebook.new(tones, tones, 2), List.filled_by(tones, tone => tone))
  expect Receiver.ignoring(book, all) fails :too_few_left
  expect Receiver.ignoring(book, all[1..]) fails :too_few_left
  expect Receiver.ignoring(book, [tones]) fails :no_such_tone(_)

  var receiver = Receiver.ignoring(book, all[2..] + all[2..])
  heard = book.message(1).map(slot => slot & 0b11)
  expect heard.filter_map(slot => receiver.hear(slot)) is [:delivered(got)] and got.command == 1
}
