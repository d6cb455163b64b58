// Why a receiver keeps rules 9, 10 and 14. `first` is always a position in the scene, and the
// receiver's number for that slot is `origin + first`.
part of proved_listening

// Rules 9 and 10, for the answer about the scene's slots from `first` on.
spec fn is_right(answer: Report?, book: Codebook, scene: Scene, first: Int, origin: Int) -> Bool {
  (if answer is some(report) { scene.has_sent(report, origin) } else { true })
    and (if answer is some(:delivered(got)) { got.first_slot == origin + first } else { true })
    and every sent in scene.sendings {
      if sent.first_slot == first and scene.is_promised(sent, book) {
        delivers(answer, sent, origin)
      }
    }
}

// The slots are those that were heard from `first` on, with the ignored tones set.
spec fn is_window(slots: [u64], heard: [u64], first: Int, ignored: u64) -> Bool {
  0 <= first
    and first + slots.size <= heard.size
    and every at in 0..slots.size { slots[at] == (heard[first + at] | ignored) }
}

proof fn answer_is_right(
  answer: Report?,
  book: Codebook,
  scene: Scene,
  heard: [u64],
  first: Int,
  slots: [u64],
  origin: Int,
) {
  require has_added_to(scene.sender, book), scene.gives(heard)
  require slots.size == 3 * book.tones() + 2, is_window(slots, heard, first, scene.ignored)
  require (answer is not none) == shows_marker(slots, book.tones())
  require if answer is some(report) {
    Grid.of_slots(slots[2 * book.tones() + 2..]) returns frame
      and is_verdict(report, book, scene.ignored, frame, origin + first)
  }

  claim is_right(answer, book, scene, first, origin)

  if answer is not none { marker_starts_a_message(scene, heard, first, slots) }
  if scene.sendings.first_where(each => each.first_slot == first) is some(sent) {
    message_is_judged(answer, book, scene, heard, sent, slots, origin)
  }
}

// The slots hold this message, so nothing else is delivered, and it is if that's promised.
proof fn message_is_judged(
  answer: Report?,
  book: Codebook,
  scene: Scene,
  heard: [u64],
  sent: Sending,
  slots: [u64],
  origin: Int,
) {
  require has_added_to(scene.sender, book), scene.gives(heard), scene.sendings.has(sent)
  require slots.size == 3 * book.tones() + 2,
    is_window(slots, heard, sent.first_slot, scene.ignored)
  require (answer is not none) == shows_marker(slots, book.tones())
  require if answer is some(report) {
    Grid.of_slots(slots[2 * book.tones() + 2..]) returns frame
      and is_verdict(report, book, scene.ignored, frame, origin + sent.first_slot)
  }

  claim if answer is some(:delivered(_)) or scene.is_promised(sent, book) {
    delivers(answer, sent, origin)
  }

  spec n = book.tones()
  spec word = scene.sender.codeword(sent.command)
  spec whines = scene.ignored | scene.whines
  spec clicks = scene.clicks[sent.first_slot..sent.first_slot + slots.size]
  message_is_alone(scene, heard, sent, slots, clicks)
  if scene.is_promised(sent, book) { light_jamming_leaves_the_marker(slots, word, whines, clicks) }

  if answer is some(report) and Grid.of_slots(slots[2 * n + 2..]) returns frame {
    spec jamming = Jamming { tones: whines, slots: click_mask(clicks[2 * n + 2..]) }
    frame_is_jammed_word(slots, word, whines, clicks, frame, jamming)
    sent_has_no_faults(word, frame, jamming)
    what_is_left_out(frame, scene.ignored)
    if report is :delivered(got) {
      only_the_sent_is_near(scene.sender, sent.command, got.command, frame)
    }

    if scene.is_promised(sent, book) {
      prove count_clicks(clicks[2 * n + 2..]) <= count_clicks(clicks)
      sent_fits_best(book, sent.command, frame, jamming)
      no_more_jamming_shows(word, frame, jamming)
      whole_word_is_mostly_heard(word, frame, frame.jamming())
    }
  }
}

// A receiver leaves out the lines that `decode` would, except in a frame that's too damaged to
// deliver. So what's known of decoding a jammed codeword holds for it too.
proof fn what_is_left_out(frame: Grid, ignored: u64) {
  require frame.fills(ignored)

  spec lines = lines_left_out(frame, ignored)

  claim lines == frame.jamming()
    or (lines.count() >= frame.tones and frame.jamming().count() >= frame.tones - 1)

  spec shown = frame.jamming()
  spec besides = frame.jamming_besides(ignored)
  same_bits(besides.slots, shown.slots)
  if ignored != 0 and shown.slots.count_ones() >= frame.tones - 1 {
    counts_add(besides.tones, ignored)
  } else {
    prove every tone in 0..64 { has_bit(lines.tones, tone) == has_bit(shown.tones, tone) } by {
      if ignored != 0 and frame.is_full_row(tone) {
        no_tone_is_alone(frame, 0, tone)
        if not has_bit(ignored, tone) { no_tone_is_alone(frame, ignored, tone) }
      }
    }

    same_bits(lines.tones, shown.tones)
  }
}

// A tone is alone in its slot only if all of the others show a click.
proof fn no_tone_is_alone(frame: Grid, ignored: u64, tone: Int) {
  require frame.fills(ignored), 0 <= tone < frame.tones
  require frame.jamming().slots.count_ones() < frame.tones - 1
  claim every clear in 0..frame.tones { not frame.is_alone_besides(ignored, tone, clear) } by {
    if frame.is_alone_besides(ignored, tone, clear) {
      prove every slot in 0..frame.tones {
        slot == clear or has_bit(frame.jamming().slots, slot)
      } by {
        if slot != clear { lone_tone_leaves_clicks(frame, ignored, tone, clear, slot) }
      }

      nearly_full_mask(frame.jamming().slots, clear, frame.tones)
    }
  }
}

// Every clear tone is heard, and it would take a line for each tone to leave none clear.
proof fn whole_word_is_mostly_heard(word: [u8], frame: Grid, lines: Jamming) {
  require uses_each_tone_once(word, frame.tones), lines.count() < frame.tones
  require every slot, tone in word { frame.has(tone, slot) }
  claim is_mostly_heard(word, frame, lines)

  spec slots = range_list(0, word.size)
  count_same(
    slots,
    slot => not is_jammed(lines, word[slot], slot),
    slot => not is_jammed(lines, word[slot], slot) and is_heard(frame, word[slot], slot),
  )
  count_range(slots, slot => not is_jammed(lines, word[slot], slot))
  if every slot in 0..frame.tones { is_jammed(lines, word[slot], slot) } {
    cover_takes_all_lines(word, frame.tones, lines)
  }
}

// A marked tone isn't a whine or a click, so it was sent twice running, and only a marker does
// that.
proof fn marker_starts_a_message(scene: Scene, heard: [u64], first: Int, slots: [u64]) {
  require scene.gives(heard), slots.size == 3 * scene.sender.tones() + 2
  require is_window(slots, heard, first, scene.ignored)
  require shows_marker(slots, scene.sender.tones())
  claim any sent in scene.sendings { sent.first_slot == first }

  spec n = scene.sender.tones()
  count_range(range_list(0, n), tone => is_marked(slots, n, tone))
  prove every tone in 0..n {
    if is_marked(slots, n, tone) {
      any sent in scene.sendings { sent.first_slot == first }
    }
  } by {
    spec at = first + 2 * tone + 1
    prove not has_bit(scene.ignored, tone)
    prove not has_bit(scene.whines, tone)
    prove not scene.clicks[at]
    prove not scene.clicks[at + 1]
    prove has_bit(heard[at], tone) and has_bit(heard[at + 1], tone)
    if scene.sendings.first_where(each => scene.puts(each, tone, at)) is some(one)
        and scene.sendings.first_where(each => scene.puts(each, tone, at + 1)) is some(other) {
      prove one == other
      no_tone_repeats(scene.sender.codeword(one.command), n)
      prove one.first_slot == first
    }
  }
}

spec fn is_message_under(slots: [u64], word: [u8], whines: u64, clicks: [Bool]) -> Bool {
  2 <= word.size <= 64
    and uses_each_tone_once(word, word.size)
    and slots.size == 3 * word.size + 2
    and clicks.size == slots.size
    and every at in 0..slots.size {
      every tone in 0..word.size {
        has_tone(slots, tone, at)
          == (has_bit(whines, tone) or clicks[at] or is_in_message(word, tone, at))
      }
    }
}

proof fn message_is_alone(scene: Scene, heard: [u64], sent: Sending, slots: [u64], clicks: [Bool]) {
  spec end = sent.first_slot + 3 * scene.sender.tones() + 2

  require scene.gives(heard), scene.sendings.has(sent), 0 <= sent.first_slot, end <= heard.size
  require sent.first_slot + slots.size == end,
    is_window(slots, heard, sent.first_slot, scene.ignored)
  require clicks == scene.clicks[sent.first_slot..end]

  claim is_message_under(
    slots,
    scene.sender.codeword(sent.command),
    scene.ignored | scene.whines,
    clicks,
  )
}

spec fn click_mask(clicks: [Bool]) -> u64 {
  require clicks.size <= 64
  claim every slot in 0..64 {
    has_bit(result, slot) == (slot < clicks.size and clicks[slot])
  }

  claim result.count_ones() == count_clicks(clicks)

  is_click = clicks.last() else return 0
  click_mask(clicks[..clicks.size - 1]) | (u64(is_click) << (clicks.size - 1))
}

proof fn frame_is_jammed_word(
  slots: [u64],
  word: [u8],
  whines: u64,
  clicks: [Bool],
  frame: Grid,
  jamming: Jamming,
) {
  require is_message_under(slots, word, whines, clicks)
  require frame.tones == word.size, frame.slots() == slots[2 * word.size + 2..]
  require jamming.tones == whines
  require every slot in 0..word.size {
    has_bit(jamming.slots, slot) == clicks[2 * word.size + 2 + slot]
  }

  claim is_word_under(word, frame, jamming)
}

// The sent codeword has no faults, so any other of the sender's is at least the distance away.
proof fn only_the_sent_is_near(sender: Codebook, sent: Size, other: Size, frame: Grid) {
  require frame.tones == sender.tones(), sent < sender.commands(), other < sender.commands()
  require sender.faults(sent, frame) == 0
  claim other == sent or frame.jamming().count() + sender.faults(other, frame) >= sender.distance()

  codewords_keep_both_rules(sender, sent, other)
  scores_keep_apart(sender.codeword(sent), sender.codeword(other), frame, frame.jamming())
}

// It takes all the other lines to fill one that isn't jammed.
proof fn no_more_jamming_shows(word: [u8], frame: Grid, jamming: Jamming) {
  require is_word_under(word, frame, jamming), jamming.count() <= frame.tones - 2
  claim frame.jamming().count() <= jamming.count()

  prove every tone in 0..frame.tones {
    if frame.is_full_row(tone) { has_bit(jamming.tones, tone) }
  } by {
    if not has_bit(jamming.tones, tone) {
      row_filled_by_clicks(word, frame, jamming, tone)
      nearly_full_mask(jamming.slots, slot_of(word, tone, frame.tones), frame.tones)
    }
  }

  prove every slot in 0..frame.tones {
    if frame.is_full_column(slot) { has_bit(jamming.slots, slot) }
  } by {
    if not has_bit(jamming.slots, slot) { nearly_full_mask(jamming.tones, word[slot], frame.tones) }
  }

  fewer_bits(frame.jamming().tones, jamming.tones)
  fewer_bits(frame.jamming().slots, jamming.slots)
}

// Every usable tone is marked, and each whine or click makes at most one tone unusable.
proof fn light_jamming_leaves_the_marker(slots: [u64], word: [u8], whines: u64, clicks: [Bool]) {
  require is_message_under(slots, word, whines, clicks)
  require whines.count_ones() + count_clicks(clicks) <= word.size - 2
  claim shows_marker(slots, word.size)

  spec n = word.size
  count_same(range_list(0, n), tone => is_usable(slots, n, tone), tone => is_marked(slots, n, tone))
  prove every tone in 0..n {
    has_bit(whines, tone)
      or clicks[2 * tone + 1]
      or clicks[2 * tone + 2]
      or is_usable(slots, n, tone)
  } by {
    clear_tone_is_usable(slots, word, whines, clicks, tone)
  }

  each_line_takes_one_tone(slots, n, whines, clicks, n)
  prove count_clicks(clicks[..2 * n + 1]) <= count_clicks(clicks)
}

proof fn clear_tone_is_usable(slots: [u64], word: [u8], whines: u64, clicks: [Bool], tone: Int) {
  require is_message_under(slots, word, whines, clicks), 0 <= tone < word.size
  require whines.count_ones() + count_clicks(clicks) <= word.size - 2
  claim has_bit(whines, tone)
    or clicks[2 * tone + 1]
    or clicks[2 * tone + 2]
    or is_usable(slots, word.size, tone)

  spec n = word.size
  if not has_bit(whines, tone) and every at in 0..slots.size { has_tone(slots, tone, at) } {
    nearly_all_click(clicks, 2 * tone + 1, 2 * n + 2)
  }

  if every other in 0..n { other == tone or has_bit(whines, other) } {
    nearly_full_mask(whines, tone, n)
  }
}

proof fn nearly_all_click(clicks: [Bool], gap: Int, end: Int) {
  require 0 <= end <= clicks.size, gap >= 0
  require every at in 0..end { at == gap or at == gap + 1 or clicks[at] }
  claim count_clicks(clicks[..end]) >= end - Int(gap < end) - Int(gap + 1 < end)

  if end > 0 { nearly_all_click(clicks, gap, end - 1) }
}

proof fn each_line_takes_one_tone(slots: [u64], n: Int, whines: u64, clicks: [Bool], end: Int) {
  require 0 <= end <= 64, 2 * end + 1 <= clicks.size
  require every tone in 0..end {
    has_bit(whines, tone)
      or clicks[2 * tone + 1]
      or clicks[2 * tone + 2]
      or is_usable(slots, n, tone)
  }

  claim range_list(0, end).count(tone => is_usable(slots, n, tone))
    >= end - whines.count_ones() - count_clicks(clicks[..2 * end + 1])

  if end > 0 {
    clearing_a_bit(whines, end - 1)
    each_line_takes_one_tone(slots, n, without(whines, end - 1), clicks, end - 1)
    prove count_clicks(clicks[..2 * end])
      == count_clicks(clicks[..2 * end - 1]) + Int(clicks[2 * end - 1])
  }
}

proof fn every_slot_fits(slots: [u64], tones: ToneCount) {
  require every slot in slots {
    every tone in tones..64 { not has_bit(slot, tone) }
  }

  claim every slot in slots { slot <= low_bits(tones) } by { mask_fits(slot, tones) }
}

// The same frame can't have two verdicts.
proof fn one_verdict(
  one: Report,
  other: Report,
  book: Codebook,
  ignored: u64,
  slots: [u64],
  same: [u64],
  first_slot: Int,
) {
  require slots == same, slots.size == book.tones()
  require Grid.of_slots(slots) returns frame and is_verdict(one, book, ignored, frame, first_slot)
  require Grid.of_slots(same) returns frame and is_verdict(other, book, ignored, frame, first_slot)
  claim one == other
}
