// Lets a test damage the words, and keep the directory that was built for them.
pub fn with_words(crowded: Crowded, take words: List<u64>) -> Crowded {
  Crowded { ..crowded, words: Words(words, crowded.words.bits) }
}
