// What the writer's corrections have taught the operator. It's kept apart from the poem, so that it
// outlives /undo and can't use up a sense.
import ./form { Seat }
import ./poem { Meaning }

// What the writer meant by one end word of the line that was typed on the given turn.
pub data Lesson { turn: Size, text: Text, seat: Seat, meaning: Meaning }

pub type Memory { pub readonly lessons: List<Lesson> }
  // They're in the order that their lines were typed, whenever those were corrected.
  claim every a in 0..@lessons.size {
    every b in 0..a { @lessons[b].turn <= @lessons[a].turn }
  }

pub fn Memory.new() -> Memory { Memory { lessons: [] } }

// A memory as it was saved, or none if its lessons are out of order.
pub fn Memory.restore(take lessons: List<Lesson>) -> Memory? {
  claim if result is some(memory) { memory.lessons == old lessons }
  claim every earlier: Memory {
    if earlier.lessons == old lessons { result is not none }
  }

  if lessons.map(lesson => lesson.turn).is_sorted() { Memory { lessons } } else { none }
}

pub fn Memory.learn(edit self, lesson: Lesson) {
  claim @has_learned(old self, lesson)

  @lessons.retain(earlier => not lesson.overrules(earlier))
  at = @lessons.find_where(other => other.turn > lesson.turn) else @lessons.size
  @lessons.insert(at, lesson)
}

fn Lesson.overrules(self, earlier: Lesson) -> Bool {
  @turn == earlier.turn and @seat == earlier.seat
}

// Whether this is an earlier memory with a new lesson, which has replaced nothing but a lesson on
// the same word of the same line.
pub spec fn Memory.has_learned(self, before: Memory, lesson: Lesson) -> Bool {
  @lessons.has(lesson)
    and every kept in before.lessons {
      (kept.turn == lesson.turn and kept.seat == lesson.seat) or @lessons.has(kept)
    }
    and every other in @lessons {
      other == lesson
        or (before.lessons.has(other) and (other.turn != lesson.turn or other.seat != lesson.seat))
    }
}
