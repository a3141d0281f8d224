// Helpers that build inputs for the other tests.
import ./captions { Word }

pub fn words_of(text: Str) -> List<Word> {
  captions.parse("1\n00:00:00,000 --> 00:00:01,000\n{text}")[0].words
}
