import ./samples { notebook_of }
import ./scrap { fits, scraps_in }

test "a word is cut off once no commoner word fits, or else left whole" {
  words = scraps_in("the trombones customer foreman your requires we a")
  expect words.filter_map(word => easy_scrap(word, Notebook())).join(" ")
    == "t trom custome forem your requires we a"
}

// A lesson for the word itself changes nothing, even if its scrap starts the word.
expect easy_scrap("trombones", notebook_of([(each("z", "tr", "trom"), "trombones")])) == "trom"

// A point that's taught as another word is passed over, and that may leave none.
expect easy_scrap("trombones", notebook_of([("trom", "trousers")])) == "tromb"
expect easy_scrap("trombones", notebook_of([("trom", "tram"), ("tromb", "tomb")])) == "trombo"
expect easy_scrap("customer", notebook_of([("custome", "custard")])) == "customer"
expect easy_scrap("our", notebook_of([("our", "hour"), ("z", "our")])) is none

// He never says a word that she doesn't know, or that a commoner one hides, but a save may have it.
expect easy_scrap(each("quux", "an"), Notebook()) is none
expect easy_scrap("an", notebook_of([("an", "an")])) == "an"

test "it agrees with looking through the commoner words, for every word on her list" {
  set_time_limit(120s)
  for rank, word in vocabulary {
    starts = List.filled_by(word.size, at => Text(word[..at + 1]))
    clear = starts.filter(start => not vocabulary[..rank].any(commoner => fits(start, commoner)))
    expect easy_scrap(word, Notebook()) == clear.first()
  }
}
