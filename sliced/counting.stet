// Shows that counting a row's bits a word at a time counts its lanes.
import ./row { Row, is_set, size_of }

pub proof fn size_counts_lanes(bits: Row) {
  claim size_of(bits) == range_list(0, row.lanes).count(lane => is_set(bits, lane))

  words_count_lanes(bits, row.words)
}

proof fn words_count_lanes(bits: Row, words: Int) {
  require 0 <= words <= row.words
  claim size_of(bits[..words]) == range_list(0, 64 * words).count(lane => is_set(bits, lane))

  if words > 0 {
    words_count_lanes(bits, words - 1)
    word_counts_lanes(bits, words - 1, 64)
  }
}

proof fn word_counts_lanes(bits: Row, k: Int, size: Int) {
  require 0 <= k < row.words, 0 <= size <= 64
  claim range_list(0, 64 * k + size).count(lane => is_set(bits, lane))
    == range_list(0, 64 * k).count(lane => is_set(bits, lane)) + low_count(bits[k], size)

  if size > 0 {
    word_counts_lanes(bits, k, size - 1)
    low_count_grows(bits[k], size - 1)
  }
}

spec fn low_count(word: u64, size: Int) -> Int {
  if size >= 64 {
    word.count_ones()
  } else if size > 0 {
    (word & ((u64(1) << size) - 1)).count_ones()
  } else {
    0
  }
}

proof fn low_count_grows(word: u64, size: Int) {
  require 0 <= size < 64
  claim low_count(word, size + 1) == low_count(word, size) + Int((word >> size) & 1 == 1) by bits
}
