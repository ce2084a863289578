// Works out the notebook that would pay most for the ledger's pairs.
//
// A lesson only changes what she types for its own scrap, so lessons for different scraps never
// affect each other. Each can be weighed by itself, and the best are then taken in turn.
import ./ledger { Jotting }
import ./notebook { Lesson, Notebook, max_lessons }
import ./tally { cents_if_right }
import ./typist { type_up }

part proofs/advice

// At worst, every lesson is forgotten and as many are learned. So a cent outweighs any changes.
const merit_per_cent = 2 * max_lessons + 1

// `known` and `jottings` are the notebook and the ledger's pairs that `best` was worked out from.
pub type Advice { known: Notebook, jottings: List<Jotting>, best: Notebook }

pub fn Advice.new(known: Notebook, jottings: [Jotting]) -> Advice {
  claim result.known == known and result.jottings == jottings
  claim result.best == best_notebook(known, jottings)

  Advice { known, jottings, best: best_notebook(known, jottings) }
}

pub fn Advice.cents_before(self) -> Int { pay_with(@known, @jottings) }

pub fn Advice.cents_after(self) -> Int { pay_with(@best, @jottings) }

// They're in the order of the slips, by what each is worth and then by word.
pub fn Advice.to_learn(self) -> List<Lesson> {
  claim every lesson: Lesson {
    result.has(lesson) == (@best.lessons.has(lesson) and not @known.lessons.has(lesson))
  }

  @best.lessons
    .filter(lesson => not @known.lessons.has(lesson))
    .sorted_by(lesson => (-gain(lesson, @jottings), lesson.word[..]))
}

pub fn Advice.to_forget(self) -> List<Lesson> {
  claim every lesson: Lesson {
    result.has(lesson) == (@known.lessons.has(lesson) and not @best.lessons.has(lesson))
  }

  @known.lessons.filter(lesson => not @best.lessons.has(lesson))
}

// Returns false if another tab has changed the notebook or the ledger since it was worked out.
pub fn Advice.follow(self, edit notebook: Notebook, jottings: [Jotting]) -> Bool {
  claim result == (old notebook == @known and jottings == @jottings)
  claim if result { notebook == @best } else { identical(notebook, old notebook) }

  // Taking it gives exactly the figure that was shown.
  claim if result { pay_with(notebook, jottings) == @cents_after() }

  if notebook != @known or jottings != @jottings { return false }
  notebook = @best
  true
}

// What those pairs would pay, at the usual rates.
fn pay_with(notebook: Notebook, jottings: [Jotting]) -> Int {
  claim result == pay_of(notebook, jottings)

  jottings.sum(jotting => pay_if_typed(jotting, type_up(jotting.scrap, notebook)))
}

fn pay_if_typed(jotting: Jotting, typed: Str) -> Int {
  claim result
    == if typed == jotting.word { cents_if_right(jotting.word, jotting.scrap) } else { 0 }

  if typed == jotting.word { cents_if_right(jotting.word, jotting.scrap) } else { 0 }
}

// What a lesson earns, less what it spoils.
fn gain(lesson: Lesson, jottings: [Jotting]) -> Int {
  claim result == gain_of(lesson, jottings)

  usual = type_up(lesson.scrap, Notebook())
  jottings.sum(jotting => {
    if jotting.scrap != lesson.scrap { return 0 }
    pay_if_typed(jotting, lesson.word) - pay_if_typed(jotting, usual)
  })
}

// Keeping a lesson that she knows saves a change, and learning one makes a change.
fn merit(lesson: Lesson, known: Notebook, jottings: [Jotting]) -> Int {
  claim result == merit_of(lesson, known, jottings)

  merit_per_cent * gain(lesson, jottings) + if known.lessons.has(lesson) { 1 } else { -1 }
}

data Candidate { lesson: Lesson, merit: Int }

// No other lesson could have any merit, since it would mend nothing and she'd have to learn it.
fn candidates_for(known: Notebook, jottings: [Jotting]) -> List<Candidate> {
  claim every candidate in result {
    candidate.merit == merit_of(candidate.lesson, known, jottings)
  }

  claim every later in 0..result.size {
    every earlier in 0..later { result[earlier].merit >= result[later].merit }
  }

  claim every lesson: Lesson {
    merit_of(lesson, known, jottings) <= 0 or result.any(candidate => candidate.lesson == lesson)
  }

  lessons =
    known.lessons + jottings.map(jotting => Lesson { scrap: jotting.scrap, word: jotting.word })
  lessons
    .map(lesson => Candidate { lesson, merit: merit(lesson, known, jottings) })
    .sorted_by(it => (-it.merit, it.lesson.scrap[..], it.lesson.word[..]))
}

fn best_notebook(known: Notebook, jottings: [Jotting]) -> Notebook {
  claim keeps_pins(known, result) and result.pins == known.pins

  // No notebook that keeps the pins would pay more, or pay the same with fewer changes.
  claim every other: Notebook {
    if keeps_pins(known, other) { pay_with(other, jottings) <= pay_with(result, jottings) }
  }

  claim every other: Notebook {
    if keeps_pins(known, other) and pay_with(other, jottings) == pay_with(result, jottings) {
      changes(known, result) <= changes(known, other)
    }
  }

  // The player is never advised into a loss, or to change anything for nothing.
  claim pay_with(result, jottings) > pay_with(known, jottings) or changes(known, result) == 0

  candidates = candidates_for(known, jottings)
  var best = known.just_pinned(), next = 0
  while next < candidates.size and candidates[next].merit > 0 and not best.is_full() {
    invariant every at in 0..next { is_matched(candidates[at].lesson, best, known, jottings) }
    invariant every lesson in best.lessons {
      known.is_pinned(lesson)
        or merit_of(lesson, known, jottings) >= max(0, candidates.get(next)?.merit else 0)
    }

    // She refuses it if a pinned or better lesson has its scrap.
    _ = best.teach(candidates[next].lesson)
    next += 1
  }

  // Every lesson that was chosen reaches the bar, and any other that passes it has lost its scrap.
  spec bar = max(0, candidates.get(next)?.merit else 0)
  prove is_filled_down_to(bar, best, known, jottings)
  prove every other: Notebook {
    if keeps_pins(known, other) { is_no_better(other, best, known, jottings) }
  } by {
    if keeps_pins(known, other) { nothing_is_better(other, best, bar, known, jottings) }
  }

  prove is_no_better(known, best, known, jottings) and changes(known, known) == 0

  best
}

spec fn keeps_pins(known: Notebook, other: Notebook) -> Bool {
  every lesson in known.lessons {
    if known.pins.has(lesson.scrap) { other.lessons.has(lesson) }
  }
}

spec fn changes(known: Notebook, other: Notebook) -> Int {
  other.lessons.count(lesson => not known.lessons.has(lesson))
    + known.lessons.count(lesson => not other.lessons.has(lesson))
}
