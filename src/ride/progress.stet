// What's saved of a ride, and how a ride is restored from it.
part of ride

// All that a ride on some six words needs in order to go on.
pub data Progress { lines: List<Line>, lessons: List<Lesson>, turns: Size, rng: Rng }

pub fn Ride.progress(self) -> Progress {
  Progress { lines: @so_far.lines, lessons: @taught.lessons, turns: @turns, rng: @rng }
}

pub fn Ride.restore(take words: SixWords, take progress: Progress) -> Ride {
  Progress { lines, lessons, turns, rng } = take progress
  if not lessons.all(lesson => poem.can_mean(words[lesson.seat], lesson.meaning)) {
    fail Flaw.unsound
  }

  taught = Memory.restore(lessons) else fail Flaw.unsound
  so_far = Poem.restore(words, lines)
  if not so_far.is_finished() and form.author(so_far.lines.size) is :operator { fail Flaw.unsound }
  Ride { so_far, taught, turns, rng }
}

// Any ride can be restored, with nothing about it lost or changed, even by a field that's added
// later.
pub fn is_restored_whole(riding: Ride) -> ProofOnly<Bool> {
  require not riding.is_over
  claim succeeds and result

  restored = Ride.restore(riding.so_far.words, riding.progress())
  proof_only(identical(restored, riding))
}
