import random
import ./scrap { Scrap, Word }

// She guesses "the", "was", "or" and "door" for the first four, and copies out the rest. A scrap's
// two words often pay the same, and so do different scraps, so that there are many ties.
const choices: List<(Scrap, List<Word>)> = [
  ("t", ["the", "tea"]),
  ("w", ["we", "was"]),
  ("or", ["our", "or"]),
  ("dr", ["dear", "deer"]),
  ("qa", ["ink", "pen"]),
  ("qz", ["pen", "desk"]),
  ("zzzq", ["ink", "zzzq"]),
]

// Every notebook of those lessons, each in the order of its scraps.
fn all_notebooks() -> List<List<Lesson>> {
  var notebooks: List<List<Lesson>> = [[]]
  for (scrap, words) in choices.sorted_by(choice => choice.0) {
    roomy = notebooks.filter(lessons => lessons.size < 5)
    for word in words {
      notebooks += roomy.map(lessons => lessons + [Lesson { scrap, word }])
    }
  }

  notebooks
}

// The advice as README.md gives it, by trying every notebook. Returns its lessons and their pay.
fn best_by_trial(known: Notebook, jottings: [Jotting]) -> (List<Lesson>, Int) {
  guesses = jottings.map(jotting => type_up(jotting.scrap, Notebook()))
  pinned = known.lessons.filter(lesson => known.pins.has(lesson.scrap))
  var tried = List<(Int, Int, List<Text>, List<Text>)>()
  for lessons in all_notebooks() {
    if not pinned.all(lesson => lessons.has(lesson)) { continue }
    var cents = 0
    for at, jotting in jottings {
      taught = lessons.first_where(lesson => lesson.scrap == jotting.scrap)
      is_right = if taught is some(it) {
        it.word == jotting.word
      } else {
        guesses[at] == jotting.word
      }

      if is_right { cents += 2 + max(0, jotting.word.size - jotting.scrap.size) }
    }

    kept = lessons.count(lesson => known.lessons.has(lesson))
    changed = lessons.size - kept + known.lessons.size - kept
    tried.push(
      (-cents, changed, lessons.map(it => Text(it.scrap)), lessons.map(it => Text(it.word)))
    )
  }

  (loss, _, scraps, words) = tried.min() else panic("the pinned lessons alone are a notebook")
  (List.filled_by(scraps.size, at => Lesson { scrap: scraps[at], word: words[at] }), -loss)
}

test "it agrees with trying every notebook, ties included" {
  set_time_limit(120s)
  var rng = random.new(each(0..200)), known = Notebook(), jottings = List<Jotting>()
  var shuffled = copy choices
  rng.shuffle(edit shuffled)
  for (scrap, words) in shuffled {
    for word in words { jottings.grow_by(rng.below(3), Jotting { word, scrap }) }
    lesson = Lesson { scrap, word: words[rng.below(2)] }
    if rng.below(2) == 0 { _ = known.teach(lesson) }
    known.set_pin(lesson, rng.below(4) == 0)
  }

  rng.shuffle(edit jottings)
  best = best_notebook(known, jottings)
  expect (best.lessons.sorted_by(it => it.scrap), pay_with(best, jottings))
    == best_by_trial(known, jottings)
}

test "a cent more is worth forgetting a lesson to give its scrap another word" {
  var known = Notebook(), jottings = List<Jotting>()
  for scrap in ["qza", "qzb", "qzc", "qzd", "qze"] {
    _ = known.teach(Lesson { scrap, word: "ink" })
    jottings += [Jotting { scrap, word: "ink" }, Jotting { scrap, word: "desk" }]
  }

  expect best_notebook(known, jottings).lessons.map(it => Text(it.word)) == List.filled(5, "desk")
}

test "with an empty ledger, nothing is forgotten" (known: Notebook) {
  expect best_notebook(known, []).lessons.sorted_by(it => it.scrap)
    == known.lessons.sorted_by(it => it.scrap)
}
