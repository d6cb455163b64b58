// Why the lanes hold the codewords, and why their leaders give the winner.
part of scoring

// The rows have room for the whole code, and hold its first `done` codewords.
spec fn has_packed(rows: [[u64; lanes]], code: Codewords, width: Int, done: Int) -> Bool {
  rows.size == (code.words.size + lanes - 1) / lanes * width
    and done <= code.words.size
    and every command in 0..done {
      has_word(
        rows,
        command / lanes * width,
        command % lanes,
        code.words[command],
        code.tones,
        width,
      )
    }
}

spec fn has_word(
  rows: [[u64; lanes]],
  start: Int,
  lane: Int,
  word: [u8],
  tones: ToneCount,
  width: Int,
) -> Bool {
  0 <= lane < lanes and 0 <= start <= rows.size - width and every at in 0..width {
    rows[start + at][lane] == packed_word(columns_of(word), tones, at, tones)
  }
}

// The cells went into one lane from row `start` on, and nothing else changed.
spec fn has_written(
  rows: [[u64; lanes]],
  before: [[u64; lanes]],
  start: Int,
  lane: Int,
  cells: [u64],
) -> Bool {
  rows.size == before.size and every row in 0..rows.size {
    every k in 0..lanes {
      rows[row][k]
        == if k == lane and start <= row < start + cells.size {
          cells[row - start]
        } else {
          before[row][k]
        }
    }
  }
}

proof fn row_is_inside(block: Int, blocks: Int, width: Int) {
  require width >= 0
  claim if 0 <= block < blocks { 0 <= block * width <= blocks * width - width }
}

proof fn packs_one_more(
  rows: [[u64; lanes]],
  before: [[u64; lanes]],
  code: Codewords,
  width: Int,
  command: Int,
  cells: [u64],
) {
  require 0 <= command < code.words.size,
    cells.size == width,
    has_packed(before, code, width, command)
  require has_written(rows, before, command / lanes * width, command % lanes, cells)
  require every at in 0..width {
    cells[at] == packed_word(columns_of(code.words[command]), code.tones, at, code.tones)
  }

  claim has_packed(rows, code, width, command + 1)
}

// The ones that a lane has counted in its first `end` rows.
spec fn lane_ones(rows: [[u64; lanes]], lane: Int, heard: [u64], clear: [u64], end: Int) -> Int {
  require 0 <= lane < lanes
  claim 0 <= result <= 64 * max(end, 0)

  if end <= 0 or end > min(rows.size, min(heard.size, clear.size)) { return 0 }
  last = end - 1
  lane_ones(rows, lane, heard, clear, last)
    + ((rows[last][lane] ^ heard[last]) & clear[last]).count_ones()
}

proof fn lane_has_words(
  rows: [[u64; lanes]],
  lane: Int,
  heard: [u64],
  clear: [u64],
  sent_columns: [u64],
  heard_columns: [u64],
  clear_columns: [u64],
  tones: ToneCount,
  end: Int,
) {
  require 0 <= lane < lanes, 0 <= end <= min(rows.size, min(heard.size, clear.size))
  require every at in 0..end {
    rows[at][lane] == packed_word(sent_columns, tones, at, tones)
      and heard[at] == packed_word(heard_columns, tones, at, tones)
      and clear[at] == packed_word(clear_columns, tones, at, tones)
  }

  claim lane_ones(rows, lane, heard, clear, end) == range_list(0, end)
    .sum(at => word_ones(sent_columns, heard_columns, clear_columns, tones, at, tones))

  if end > 0 {
    lane_has_words(
      rows,
      lane,
      heard,
      clear,
      sent_columns,
      heard_columns,
      clear_columns,
      tones,
      end - 1,
    )
  }
}

proof fn lane_has_faults(
  scorer: Scorer,
  grid: Grid,
  jamming: Jamming,
  heard: [u64],
  clear: [u64],
  block: Int,
  lane: Int,
) {
  require grid.tones == scorer.tones,
    0 <= lane < lanes,
    0 <= block,
    block * lanes + lane < scorer.commands
  require scorer.width <= heard.size, scorer.width <= clear.size
  require every at in 0..scorer.width {
    heard[at] == packed_word(grid.slots(), grid.tones, at, grid.tones)
  }

  require every at in 0..scorer.width {
    clear[at] == packed_word(clear_columns(grid.tones, jamming), grid.tones, at, grid.tones)
  }

  spec start = block * scorer.width
  spec word = scorer.code.words[block * lanes + lane]

  claim 0 <= start <= scorer.packed.size - scorer.width
    and lane_ones(scorer.packed[start..start + scorer.width], lane, heard, clear, scorer.width)
      == count_faults(word, grid, jamming)

  lane_has_words(
    scorer.packed[start..start + scorer.width],
    lane,
    heard,
    clear,
    columns_of(word),
    grid.slots(),
    clear_columns(grid.tones, jamming),
    grid.tones,
    scorer.width,
  )
  packed_ones_are_faults(word, grid, jamming)
}

spec fn scores_of(words: [List<u8>], grid: Grid, jamming: Jamming) -> List<Int> {
  opaque

  claim result.size == words.size and are_scores(result)
  claim every command in 0..words.size {
    result[command] == count_faults(words[command], grid, jamming)
  }

  words.map(word => count_faults(word, grid, jamming))
}

spec fn are_scores(scores: [Int]) -> Bool {
  every score in scores { 0 <= score < too_many }
}

// A lane has scored this command once `blocks` blocks are done.
spec fn has_scored(scores: [Int], lane: Int, blocks: Int, command: Int) -> Bool {
  0 <= command < min(scores.size, blocks * lanes) and command % lanes == lane
}

// These are the two lowest scores that the lane has seen, and the command that had the lowest.
spec fn lane_follows(
  scores: [Int],
  lane: Int,
  blocks: Int,
  fewest: Int,
  next_fewest: Int,
  winner: Int,
) -> Bool {
  opaque

  claim if result { fewest <= next_fewest <= too_many }

  fewest <= next_fewest <= too_many
    and (fewest == too_many
      or has_scored(scores, lane, blocks, winner) and scores[winner] == fewest)
    and (every command in 0..scores.size {
      if has_scored(scores, lane, blocks, command) {
        scores[command] >= if command == winner { fewest } else { next_fewest }
      }
    })
    and (next_fewest == too_many or any command in 0..scores.size {
      has_scored(scores, lane, blocks, command)
        and command != winner
        and scores[command] == next_fewest
    })
}

spec fn Leaders.follow(self, scores: [Int], blocks: Int) -> Bool {
  every lane in 0..lanes {
    lane_follows(scores, lane, blocks, @fewest[lane], @next_fewest[lane], @winner[lane])
  }
}

proof fn lane_takes_score(
  scores: [Int],
  lane: Int,
  block: Int,
  fewest: Int,
  next_fewest: Int,
  winner: Int,
  score: Int,
) {
  spec command = block * lanes + lane

  require 0 <= lane < lanes,
    block >= 0,
    are_scores(scores),
    lane_follows(scores, lane, block, fewest, next_fewest, winner)
  require score == if command < scores.size { scores[command] } else { Int(too_many) }

  claim lane_follows(
    scores,
    lane,
    block + 1,
    min(fewest, score),
    min(next_fewest, max(fewest, score)),
    if score < fewest { command } else { winner },
  )
}

spec fn is_lowest(scores: [Int], command: Int) -> Bool {
  0 <= command < scores.size
    and every other in 0..scores.size { other == command or scores[command] < scores[other] }
}

spec fn is_lowest_or_tie(answer: Best?, scores: [Int]) -> Bool {
  match answer {
    some(best) => is_lowest(scores, best.command) and best.faults == scores[best.command]
    none => every command in 0..scores.size { not is_lowest(scores, command) }
  }
}

proof fn one_lane_wins(leaders: Leaders, scores: [Int], lane: Int) {
  require leaders.follow(scores, (scores.size + lanes - 1) / lanes), 0 <= lane < lanes
  require leaders.fewest[lane] < leaders.next_fewest[lane]
  require every other in 0..lanes {
    other == lane or leaders.fewest[lane] < leaders.fewest[other]
  }

  claim is_lowest(scores, leaders.winner[lane])
    and scores[leaders.winner[lane]] == leaders.fewest[lane]
}

proof fn lanes_tie(leaders: Leaders, scores: [Int], first: Int, second: Int) {
  require are_scores(scores),
    leaders.follow(scores, (scores.size + lanes - 1) / lanes),
    0 <= first < lanes,
    0 <= second < lanes
  require every lane in 0..lanes { leaders.fewest[first] <= leaders.fewest[lane] }
  require leaders.fewest[first]
    == if second == first { leaders.next_fewest[first] } else { leaders.fewest[second] }
  claim every command in 0..scores.size { not is_lowest(scores, command) }
}

proof fn scores_give_best_or_tie(answer: Best?, words: [List<u8>], grid: Grid, jamming: Jamming) {
  require is_lowest_or_tie(answer, scores_of(words, grid, jamming))
  claim is_best_or_tie(answer, words, grid, jamming)
}
