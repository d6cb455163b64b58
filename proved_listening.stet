// The rules in NOTES.md on listening to a wire, which are 9, 10, 14 and 16.
//
// A slot has a position in its scene, and a number that the receiver gives it. Here and in the
// proofs, `origin` is the receiver's number for position 0.
import ./bits {
  clearing_a_bit, counts_add, fewer_bits, has_bit, low_bits, mask_fits, nearly_full_mask, same_bits,
  without,
}
import ./codewords { uses_each_tone_once }
import ./fit { is_heard, is_jammed, no_tone_repeats, scores_keep_apart, slot_of }
import ./grid { Grid, Jamming, ToneCount }
import ./mains { Codebook, Receiver, Report, SlotError }
import ./marker { has_tone, is_in_message, is_marked, is_usable, shows_marker }
import ./proved_frames {
  codewords_keep_both_rules, cover_takes_all_lines, is_word_under, lone_tone_leaves_clicks,
  row_filled_by_clicks, sent_fits_best, sent_has_no_faults,
}
import ./receiver { is_mostly_heard, is_verdict, lines_left_out }

part proofs/listening

// A message that began before the receiver started has a first slot below 0.
pub data Sending { first_slot: Int, command: Size }

// What happened on a wire. `clicks` says, for each slot that's heard, whether it had one. Anything
// may be heard on the `ignored` tones.
pub data Scene {
  sender: Codebook,
  sendings: List<Sending>,
  whines: u64,
  clicks: List<Bool>,
  ignored: u64 = 0,
}

// Whole messages were sent without overlapping, and nothing is wrong but the whines and clicks.
pub spec fn Scene.gives(self, heard: [u64]) -> Bool {
  n = @sender.tones()
  @clicks.size == heard.size
    and (every sent in @sendings { sent.command < @sender.commands() })
    and (every one in @sendings {
      every other in @sendings {
        one == other or (one.first_slot - other.first_slot).abs() >= 3 * n + 2
      }
    })
    and every at, slot in heard {
      slot <= low_bits(n) and every tone in 0..n {
        has_bit(@ignored, tone)
          or has_bit(slot, tone)
            == (has_bit(@whines, tone)
              or @clicks[at]
              or any sent in @sendings { @puts(sent, tone, at) })
      }
    }
}

pub spec fn Scene.puts(self, sent: Sending, tone: Int, at: Int) -> Bool {
  sent.command < @sender.commands()
    and is_in_message(@sender.codeword(sent.command), tone, at - sent.first_slot)
}

// The sender has the receiver's codebook, and perhaps more commands.
pub spec fn has_added_to(sender: Codebook, book: Codebook) -> Bool {
  sender.tones() == book.tones()
    and sender.distance() == book.distance()
    and sender.commands() >= book.commands()
    and every command in 0..book.commands() { sender.codeword(command) == book.codeword(command) }
}

pub spec fn first_slot_of(report: Report) -> Int {
  match report {
    :delivered(got) => got.first_slot
    :garbled(lost) => lost.first_slot
  }
}

// The report is a delivery of this message, with its own first slot and command.
pub spec fn delivers(report: Report?, sent: Sending, origin: Int) -> Bool {
  report is some(:delivered(got))
    and got.first_slot == origin + sent.first_slot
    and got.command == sent.command
}

// Rule 9: the report is of a message that began at that slot, and names no other command.
pub spec fn Scene.has_sent(self, report: Report, origin: Int) -> Bool {
  any sent in @sendings {
    first_slot_of(report) == origin + sent.first_slot
      and (report is :garbled(_) or delivers(report, sent, origin))
  }
}

// Rule 10's conditions: all of the message is heard, the receiver has its command, and its jamming
// is light.
pub spec fn Scene.is_promised(self, sent: Sending, book: Codebook) -> Bool {
  end = sent.first_slot + 3 * book.tones() + 2
  0 <= sent.first_slot
    and end <= @clicks.size
    and sent.command < book.commands()
    and (@ignored | @whines).count_ones() + count_clicks(@clicks[sent.first_slot..end])
      <= min(book.distance() - 1, book.tones() - 2)
}

pub spec fn count_clicks(clicks: [Bool]) -> Int { clicks.count(is_click => is_click) }

// Rules 9 and 10, for a receiver's answer to each of the scene's slots.
pub spec fn Scene.keeps_promises(self, answers: [Report?], book: Codebook, origin: Int) -> Bool {
  size = 3 * book.tones() + 2
  answers.size == @clicks.size
    and (every answer in answers {
      if answer is some(report) { @has_sent(report, origin) }
    })
    // A promised message is delivered at its last slot, and at no other.
    and every sent in @sendings {
      if @is_promised(sent, book) {
        every at, answer in answers {
          delivers(answer, sent, origin) == (at + 1 == sent.first_slot + size)
        }
      }
    }
}

// Gives these slots to a receiver that remembers none, as a new one does, and returns its answers.
pub fn listen(take receiver: Receiver, scene: Scene, heard: [u64]) -> List<Report?>
    fails SlotError {
  spec book = (old receiver).book
  spec origin = (old receiver).slots_heard

  proved require receiver.latest.is_empty(), receiver.ignored == scene.ignored
  proved require has_added_to(scene.sender, receiver.book), scene.gives(heard)

  spec size = 3 * book.tones() + 2

  claim succeeds and scene.keeps_promises(result, book, origin)

  var answers = List<Report?>()
  for at, slot in heard {
    invariant receiver.slots_heard == origin + at and answers.size == at
    invariant receiver.latest.size == min(at, size)
    invariant is_window(receiver.latest, heard, max(at - size, 0), scene.ignored)

    // Each answer is about the message that would end at its slot, and keeps both rules.
    invariant every done, answer in answers {
      is_right(answer, book, scene, done + 1 - size, origin)
    }

    answer = receiver.hear(slot)
    proof if at + 1 >= size {
      answer_is_right(answer, book, scene, heard, at + 1 - size, receiver.latest, origin)
    }

    answers.push(answer)
  }

  answers
}

// Rules 9 and 10 hold again from each refusal to the next, whatever came before. A scene may start
// and end anywhere in a message, so its first slot can be the refused one, corrected, or the next.
pub fn listen_after_a_refusal(
  take receiver: Receiver,
  bad: u64,
  scene: Scene,
  heard: [u64],
) -> List<Report?> fails SlotError {
  proved require bad >= 1 << receiver.book.tones(), receiver.ignored == scene.ignored
  proved require has_added_to(scene.sender, receiver.book), scene.gives(heard)
  claim succeeds and scene.keeps_promises(result, (old receiver).book, (old receiver).slots_heard)

  _ = receiver.hear(bad) catch _ {}
  listen(receiver, scene, heard)
}

// Rule 10 again, for a receiver that may have heard anything before the message. The scene is just
// that message's slots.
pub fn hear_one_message(
  edit receiver: Receiver,
  scene: Scene,
  sent: Sending,
  heard: [u64],
) -> Report? fails SlotError {
  spec book = (old receiver).book
  spec origin = (old receiver).slots_heard

  proved require receiver.ignored == scene.ignored, has_added_to(scene.sender, receiver.book)
  proved require scene.gives(heard), heard.size == 3 * receiver.book.tones() + 2
  proved require scene.sendings.has(sent), scene.is_promised(sent, receiver.book)
  claim succeeds and delivers(result, sent, origin)

  var answer: Report? = none
  for at, slot in heard {
    invariant receiver.slots_heard == origin + at and at <= receiver.latest.size
    invariant every done in 0..at {
      receiver.latest[receiver.latest.size - at + done] == (heard[done] | scene.ignored)
    }

    answer = receiver.hear(slot)
    proof if at + 1 == heard.size {
      message_is_judged(answer, book, scene, heard, sent, receiver.latest, origin)
    }
  }

  answer
}

// The claims of rules 9 and 10 would mean nothing if no scene gave a real message, so here is one
// that does.
pub fn listen_on_a_quiet_wire(book: Codebook, command: Size) -> List<Report?> fails SlotError {
  require command < book.commands()
  claim succeeds
    and result.size == 3 * book.tones() + 2
    and delivers(result[result.size - 1], Sending { first_slot: 0, command }, 0)

  heard = book.message(command)
  sent = Sending { first_slot: 0, command }
  scene = Scene {
    sender: book,
    sendings: [sent],
    whines: 0,
    clicks: List.filled(heard.size, false),
  }

  proof every_slot_fits(heard, book.tones())
  listen(Receiver.new(book), scene, heard)
}

// Rule 16: whatever is heard after a refusal, a report is only ever of the slots since then.
pub fn hear_after_a_refusal(edit receiver: Receiver, bad: u64, slots: [u64]) -> Report?
    fails SlotError {
  spec origin = (old receiver).slots_heard

  proved require bad >= 1 << receiver.book.tones()
  claim if succeeds and result is some(report) { first_slot_of(report) >= origin }

  _ = receiver.hear(bad) catch _ {}
  var answer: Report? = none
  for at, slot in slots {
    invariant receiver.slots_heard == origin + at and receiver.latest.size <= at

    answer = receiver.hear(slot)
  }

  answer
}

// Rule 14: two slots that differ only on the ignored tones get the same answer, and leave the
// receiver the same, so no later answer differs either.
pub fn ignored_tones_change_nothing(
  receiver: Receiver,
  slot: u64,
  changed: u64,
) -> ProofOnly<Bool> {
  proved require (slot & ~receiver.ignored) == (changed & ~receiver.ignored)
  claim result

  var one = copy receiver, other = copy receiver
  answer = one.hear(slot) catch _ {
    _ = other.hear(changed) catch _ { return proof_only(identical(one, other)) }
    return proof_only(false)
  }

  other_answer = other.hear(changed) catch _ { return proof_only(false) }
  prove (slot | receiver.ignored) == (changed | receiver.ignored)
  prove one.latest == other.latest
  prove identical(one, other)
  spec n = receiver.book.tones()
  proof if answer is some(report) and other_answer is some(other_report) {
    one_verdict(
      report,
      other_report,
      receiver.book,
      receiver.ignored,
      one.latest[2 * n + 2..],
      other.latest[2 * n + 2..],
      one.slots_heard - (3 * n + 2),
    )
  }

  proof_only(answer == other_answer and identical(one, other))
}
