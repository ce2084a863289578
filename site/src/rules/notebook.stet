// The private abbreviations that the player has taught the typist.
import json { Json }
import ./scrap { Scrap, Word }

pub const max_lessons = 5

// The figure in README.md. The claims below use the constant, so they'd share a slip in it.
claim max_lessons == 5

pub data Lesson { key scrap: Scrap, word: Word }
pub Lesson is Json

pub type Refusal = full | taken(word: Text)

// What to tell the player who tried to teach her `scrap`.
pub fn Refusal.explain(self, scrap: Str) -> Text {
  match self {
    :full => "Her notebook is full. Have her forget something first."
    :taken(word) => "“{scrap}” already means “{word}”. Have her forget that first."
  }
}

// `pins` has the scraps of the lessons that night school's advice has to keep.
pub type Notebook { pub readonly lessons: List<Lesson> = [], pub readonly pins: List<Scrap> = [] }
  claim @lessons.size <= max_lessons
  // No abbreviation has two meanings.
  // allow(slow-guard): The claim above keeps the list to a few lessons.
  claim every later in 0..@lessons.size {
    every earlier in 0..later { @lessons[earlier].scrap != @lessons[later].scrap }
  }
  // A pin goes when its lesson is forgotten.
  // allow(slow-guard): There are only a few lessons to look through.
  claim every pin in @pins { @lessons.any(lesson => lesson.scrap == pin) }

pub Notebook is Json

pub fn Notebook.new() -> Notebook { Notebook {} }

pub fn Notebook.is_full(self) -> Bool { @lessons.size == max_lessons }

pub fn Notebook.meaning(self, scrap: Str) -> Text? {
  claim every lesson in @lessons {
    if lesson.scrap == scrap { result == lesson.word }
  }

  claim (result is none) == (every lesson in @lessons { lesson.scrap != scrap })

  lesson = try @lessons.first_where(lesson => lesson.scrap == scrap)
  lesson.word
}

// Returns the reason if she won't learn it. An old lesson is never replaced unless it's forgotten.
pub fn Notebook.teach(edit self, lesson: Lesson) -> Refusal? {
  spec is_new = every known in old @lessons { known.scrap != lesson.scrap }
  claim (result is none) == (is_new and old @lessons.size < max_lessons)
  claim if result is none { @lessons == old @lessons + [lesson] } else { identical(self, old self) }
  claim @pins == old @pins

  if @meaning(lesson.scrap) is some(word) { return :taken(word) }
  if @is_full() { return :full }
  @lessons.push(lesson)
  none
}

pub fn Notebook.forget(edit self, scrap: Str) {
  claim every lesson in @lessons { lesson.scrap != scrap and (old @lessons).has(lesson) }
  claim every lesson in old @lessons { lesson.scrap == scrap or @lessons.has(lesson) }
  claim every pin in old @pins { pin == scrap or @pins.has(pin) }
  claim every pin in @pins { (old @pins).has(pin) }

  at = @lessons.find_where(lesson => lesson.scrap == scrap) else return
  _ = @lessons.remove(at)
  @pins.retain(pin => pin != scrap)
}

pub fn Notebook.is_pinned(self, lesson: Lesson) -> Bool {
  @lessons.has(lesson) and @pins.has(lesson.scrap)
}

// Does nothing if she has forgotten the lesson, as she may have in another tab.
pub fn Notebook.set_pin(edit self, lesson: Lesson, is_pinned: Bool) {
  claim @lessons == old @lessons
  claim every other in @lessons {
    @is_pinned(other) == if other == lesson { is_pinned } else { (old self).is_pinned(other) }
  }

  if not @lessons.has(lesson) { return }
  @pins.retain(pin => pin != lesson.scrap)
  if is_pinned { @pins.push(lesson.scrap) }
}

// The notebook with only its pinned lessons.
pub fn Notebook.just_pinned(self) -> Notebook {
  claim every lesson: Lesson { result.lessons.has(lesson) == @is_pinned(lesson) }
  claim result.pins == @pins

  Notebook { lessons: @lessons.filter(lesson => @pins.has(lesson.scrap)), pins: @pins }
}
