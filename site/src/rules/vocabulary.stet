// The typist's built-in words, and how she guesses among them.
import ./scrap { could_mean, fits }

const word_file: Str = embed "words.txt"

// The commonest word comes first. The order was set by hand, and puts the words of home, farm and
// cheap fiction ahead of the words of business, which is where the misreadings come from.
pub const vocabulary: List<Text> = word_file.words().list().map(word => Text(word))

// Returns the commonest of `words` that the scrap could mean.
pub fn guess(scrap: Str, words: [Text]) -> Text? {
  claim (result is none) == (every word in words { not could_mean(scrap, word) })
  claim if result is some(chosen) {
    any rank in 0..words.size {
      words[rank] == chosen
        and could_mean(scrap, chosen)
        and every commoner in words[..rank] { not could_mean(scrap, commoner) }
    }
  }

  words.first_where(word => fits(scrap, word))
}

// All the words that she chooses among, to show a player why she guessed as she did.
pub fn candidates(scrap: Str, words: [Text]) -> List<Text> {
  words.filter(word => fits(scrap, word))
}
