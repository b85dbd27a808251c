// An importer's own claims, proved from the package's.

import fingertree { FingerTree, Measure }

// README.md's measure. Its `+` can overflow, so it isn't lawful, but it does add up.
data ByLength {}

const by_length = ByLength {}

ByLength is Measure {
  Item = Text
  Summary = Int

  fn identity(self) -> Int { 0 }
  fn of(self, word: Text) -> Int { word.size }
  fn combine(self, left: Int, right: Int) -> Int { left + right }
}

spec fn length_of(words: [Text]) -> Int { words.sum(word => word.size) }

proof fn lengths_add_up(words: [Text]) {
  claim every length: Int {
    if by_length.summarizes(length, words) { length == length_of(words) }
  }

  by_length.gives_the_sum(words, word => word.size, length => length)
}

// The summary is the exact total.
pub fn joined_length(first: [Text], second: [Text]) -> Int {
  claim result == length_of(first) + length_of(second) by { lengths_add_up(first + second) }

  FingerTree.of(first, by_length)
    .concat(FingerTree.of(second, by_length), by_length)
    .summary(by_length)
}

// The words that end at or before this offset.
pub fn words_before(words: [Text], offset: Size) -> List<Text> {
  claim result.is_prefix_of(words)
  claim length_of(result) <= offset by { lengths_add_up(result) }
  claim if result.size < words.size { offset < length_of(words[..result.size + 1]) } by {
    lengths_add_up([])
    lengths_add_up(words[..result.size + 1])
  }

  FingerTree.of(words, by_length).split(by_length, length => length > offset).0.to_list()
}

// The word that has this offset in it, and where it starts.
pub fn word_around(words: [Text], offset: Size) -> (Int, Text)? {
  claim if result is some((start, word)) { start <= offset < start + word.size }
  claim if result is none { length_of(words) <= offset }

  prove every at in 0..=words.size {
    every length: Int {
      if by_length.summarizes(length, words[..at]) { length == length_of(words[..at]) }
    }
  } by {
    lengths_add_up(words[..at])
  }

  tree = FingerTree.of(words, by_length)
  (word, start) = try tree.find(by_length, length => length > offset)
  (start, copy word)
}

// The same for an offset from the end, with the length after the word.
pub fn word_from_end(words: [Text], offset: Size) -> (Int, Text)? {
  claim if result is some((after, word)) { after <= offset < after + word.size }
  claim if result is none { length_of(words) <= offset }

  prove every at in 0..=words.size {
    every length: Int {
      if by_length.summarizes(length, words[at..]) { length == length_of(words[at..]) }
    }
  } by {
    lengths_add_up(words[at..])
  }

  tree = FingerTree.of(words, by_length)
  (word, after) = try tree.find_from_back(by_length, length => length > offset)
  (after, copy word)
}

// A polynomial hash, whose summary is the hash and the base to the power of the size.
pub data Hashing { base: u64 }

pub Hashing is Measure {
  Item = u8
  Summary = (u64, u64)

  fn identity(self) -> (u64, u64) { (0, 1) }
  fn of(self, item: u8) -> (u64, u64) { (item, @base) }
  fn combine(self, left: (u64, u64), right: (u64, u64)) -> (u64, u64) {
    (left.0 *% right.1 +% right.0, left.1 *% right.1)
  }
}

// The package's proofs go through for a measure that multiplies, and for a test that answers as it
// pleases.
pub fn hash_after_rejoining(bytes: [u8], hashing: Hashing, take answers: List<Bool>) -> u64 {
  claim result == hashing.fold(bytes).0

  prove hashing.is_lawful()
  (left, right) = FingerTree.of(bytes, hashing).split(hashing, _ => answers.pop() else false)
  left.concat(right, hashing).summary(hashing).0
}
