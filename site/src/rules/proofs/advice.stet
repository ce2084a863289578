// Why taking the best lessons in turn gives the best notebook.
part of advice

spec fn pay_of(notebook: Notebook, jottings: [Jotting]) -> Int {
  jottings.sum(jotting => pay_as(jotting, notebook.meaning(jotting.scrap)))
}

// `taught` is what the notebook has for the jotting's scrap.
spec fn pay_as(jotting: Jotting, taught: Text?) -> Int {
  typed = taught else type_up(jotting.scrap, Notebook())
  if typed == jotting.word { 2 + max(0, jotting.word.size - jotting.scrap.size) } else { 0 }
}

spec fn effect_of(lesson: Lesson, jotting: Jotting) -> Int {
  if lesson.scrap != jotting.scrap { return 0 }
  pay_as(jotting, lesson.word) - pay_as(jotting, none)
}

spec fn gain_of(lesson: Lesson, jottings: [Jotting]) -> Int {
  jottings.sum(jotting => effect_of(lesson, jotting))
}

spec fn merit_of(lesson: Lesson, known: Notebook, jottings: [Jotting]) -> Int {
  11 * gain_of(lesson, jottings) + if known.lessons.has(lesson) { 1 } else { -1 }
}

spec fn have_own_scraps(lessons: [Lesson]) -> Bool {
  every later in 0..lessons.size {
    every earlier in 0..later { lessons[earlier].scrap != lessons[later].scrap }
  }
}

// Whether its scrap is taken by a lesson that's pinned, or that's at least as good.
spec fn is_matched(lesson: Lesson, best: Notebook, known: Notebook, jottings: [Jotting]) -> Bool {
  any chosen in best.lessons {
    chosen.scrap == lesson.scrap
      and (known.is_pinned(chosen)
        or merit_of(chosen, known, jottings) >= merit_of(lesson, known, jottings))
  }
}

// `bar` is the merit of the first lesson that there was no room for, or else zero.
spec fn is_filled_down_to(bar: Int, best: Notebook, known: Notebook, jottings: [Jotting]) -> Bool {
  (bar == 0 or (bar > 0 and best.lessons.size == 5))
    and (every lesson in best.lessons {
      known.is_pinned(lesson) or merit_of(lesson, known, jottings) >= bar
    })
    and every lesson: Lesson {
      merit_of(lesson, known, jottings) <= bar or is_matched(lesson, best, known, jottings)
    }
}

spec fn is_no_better(
  other: Notebook,
  best: Notebook,
  known: Notebook,
  jottings: [Jotting],
) -> Bool {
  pay_of(other, jottings) < pay_of(best, jottings)
    or (pay_of(other, jottings) == pay_of(best, jottings)
      and changes(known, best) <= changes(known, other))
}

proof fn nothing_is_better(
  other: Notebook,
  best: Notebook,
  bar: Int,
  known: Notebook,
  jottings: [Jotting],
) {
  require keeps_pins(known, other) and is_filled_down_to(bar, best, known, jottings)
  claim is_no_better(other, best, known, jottings)

  swaps_lose_nothing(other.lessons, best.lessons, bar, lesson => merit_of(lesson, known, jottings))

  // For each notebook, the merits add up to a constant, plus 11 times its pay, less its changes.
  merits_add_up(other.lessons, known, jottings)
  shared_count_is_mutual(other.lessons, known.lessons)
  gains_add_up(other, jottings)
  merits_add_up(best.lessons, known, jottings)
  shared_count_is_mutual(best.lessons, known.lessons)
  gains_add_up(best, jottings)
}

// Each of the other lessons is set against the chosen one with its scrap, or else against the bar.
proof fn swaps_lose_nothing(
  others: [Lesson],
  chosen: [Lesson],
  bar: Int,
  worth: fn(Lesson) -> Int,
) {
  require have_own_scraps(others) and have_own_scraps(chosen)
  require every lesson in chosen { worth(lesson) >= bar or others.has(lesson) }
  require every lesson in others {
    worth(lesson) <= bar or any rival in chosen {
      rival.scrap == lesson.scrap and worth(rival) >= worth(lesson)
    }
  }

  claim others.sum(worth) + bar * (chosen.size - others.size) <= chosen.sum(worth)
  decreases others.size + chosen.size

  if others.is_empty() {
    if chosen.size > 0 { swaps_lose_nothing(others, chosen[1..], bar, worth) }
  } else if chosen.find_where(rival => rival.scrap == others[0].scrap) is some(at) {
    swaps_lose_nothing(others[1..], chosen.without(at), bar, worth)
  } else {
    swaps_lose_nothing(others[1..], chosen, bar, worth)
  }
}

proof fn merits_add_up(lessons: [Lesson], known: Notebook, jottings: [Jotting]) {
  claim lessons.sum(lesson => merit_of(lesson, known, jottings))
    == 11 * lessons.sum(lesson => gain_of(lesson, jottings))
      + lessons.size
      - 2 * lessons.count(lesson => not known.lessons.has(lesson))

  if lessons.size > 0 { merits_add_up(lessons[1..], known, jottings) }
}

proof fn shared_count_is_mutual(ours: [Lesson], theirs: [Lesson]) {
  require have_own_scraps(ours) and have_own_scraps(theirs)
  claim ours.size - ours.count(lesson => not theirs.has(lesson))
    == theirs.size - theirs.count(lesson => not ours.has(lesson))

  if ours.size > 0 { shared_count_is_mutual(ours[1..], theirs) }
}

// A notebook pays what a blank one would, and each lesson's gain.
proof fn gains_add_up(notebook: Notebook, jottings: [Jotting]) {
  claim pay_of(notebook, jottings)
    == jottings.sum(jotting => pay_as(jotting, none))
      + notebook.lessons.sum(lesson => gain_of(lesson, jottings))

  if jottings.size > 0 {
    gains_add_up(notebook, jottings[1..])
    one_lesson_has_effect(notebook.lessons, jottings)
  }
}

proof fn one_lesson_has_effect(lessons: [Lesson], jottings: [Jotting]) {
  require have_own_scraps(lessons) and jottings.size > 0

  spec added = lessons.sum(lesson => gain_of(lesson, jottings))
    - lessons.sum(lesson => gain_of(lesson, jottings[1..]))
  claim every lesson in lessons {
    if lesson.scrap == jottings[0].scrap { added == effect_of(lesson, jottings[0]) }
  }

  claim if lessons.all(lesson => lesson.scrap != jottings[0].scrap) { added == 0 }

  if lessons.size > 0 { one_lesson_has_effect(lessons[1..], jottings) }
}
