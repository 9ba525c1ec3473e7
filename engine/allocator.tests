fn note_at(start: Time) -> Note { Note { id: start, key: 60, velocity: 100, start } }

// Voice n holds the note that started on sample n.
fn all_held() -> Allocator {
  var allocator = Allocator()
  for lane in 0..voice_count { _ = allocator.start(note_at(lane)) }
  allocator
}

test "short notes go round all the voices, and nothing is stolen" {
  var allocator = Allocator()
  for start in 0..40 {
    expect allocator.start(note_at(start)) == (start % 16, none)
    expect allocator.holder(note_at(start)) == start % 16
    allocator.begin_tail(start % 16, note_at(start), start + 1)
  }
}

test "the oldest note is stolen when all are held" {
  var allocator = all_held()
  for lane in 0..voice_count {
    by = note_at(100 + lane)
    expect allocator.start(by).1
      == Steal { note: note_at(lane), by, voice: lane, was_held: true, state: :held }
  }
}

test "of a chord's notes, the one that was scheduled first is stolen first" {
  var allocator = Allocator()
  for id in reverse 0..voice_count { _ = allocator.start(Note { ..note_at(0), id }) }
  expect allocator.start(note_at(99)).1?.note.id == 0
}

test "the tail that would end soonest is stolen before an older note that's held" {
  var allocator = all_held()
  allocator.begin_tail(5, note_at(5), 900)
  allocator.begin_tail(9, note_at(9), 800)
  by = note_at(100)
  expect allocator.start(by).1
    == Steal { note: note_at(9), by, voice: 9, was_held: false, state: :in_tail }
  expect allocator.start(note_at(101)).0 == 5
}

test "a tail counts as stolen until its last sample has played" {
  var allocator = all_held()
  allocator.begin_tail(3, note_at(3), 100)
  (start, is_stolen) = each((99, true), (100, false))
  (lane, steal) = allocator.start(note_at(start))
  expect lane == 3 and (steal is not none) == is_stolen
}

test "a stolen note has no voice to release, though the thief shares its key" {
  var allocator = all_held()
  _ = allocator.start(note_at(100))
  expect allocator.holder(note_at(0)) is none
  expect allocator.voices[0] == :held(note_at(100))
}

test "a note steals from a voice in use, though the others have never played" {
  var allocator = Allocator()
  allocator.choose(choice_of([15, 4]))
  expect allocator.start(note_at(0)) == (4, none)
  expect allocator.start(note_at(1)) == (15, none)
  by = note_at(2)
  expect allocator.start(by).1
    == Steal { note: note_at(0), by, voice: 4, was_held: true, state: :held }
}

test "a voice that's out can be released but not stolen, and comes back with its history" {
  var allocator = all_held()
  allocator.choose(choice_of([7, 8]))
  expect allocator.holder(note_at(2)) == 2
  allocator.begin_tail(2, note_at(2), 150)
  expect allocator.start(note_at(100)).0 == 7
  allocator.choose(choice_of([0, 2, 7, 8]))
  expect [101, 102, 103].map(start => allocator.start(note_at(start)).0) == [2, 0, 8]
}

test "of tails that end together, the lowest voice in use is taken" {
  var allocator = all_held()
  for lane in [12, 3, 6] { allocator.begin_tail(lane, note_at(lane), 200) }
  allocator.choose(choice_of([1, 6, 12]))
  expect allocator.start(note_at(each(100, 300))).0 == 6
}

test "tails are stolen first, then ringing notes from the oldest, and held notes last" {
  var allocator = all_held()
  for lane in [12, 4, 9] { allocator.let_ring(lane, note_at(lane)) }
  allocator.begin_tail(15, note_at(15), 1 << 40)
  for (lane, state) in [
    (15, NoteState.in_tail),
    (4, :ringing),
    (9, :ringing),
    (12, :ringing),
    (0, :held),
  ] {
    (by, was_held) = (note_at(100 + lane), lane == 0)
    expect allocator.start(by).1 == Steal { note: note_at(lane), by, voice: lane, was_held, state }
  }
}

test "of a chord that's ringing, the note that was scheduled first is stolen first" {
  var allocator = Allocator()
  for id in reverse 0..voice_count {
    note = Note { ..note_at(0), id }
    allocator.let_ring(allocator.start(note).0, note)
  }

  expect allocator.start(note_at(99)).1?.note.id == 0
}

test "a ringing note is no longer held, but sounds until its tail has ended" {
  var allocator = all_held()
  allocator.let_ring(3, note_at(3))
  expect allocator.holder(note_at(3)) is none
  expect allocator.voices[3].sounding(1 << 50) == (note_at(3), :ringing)
  allocator.begin_tail(3, note_at(3), 100)
  expect allocator.start(note_at(100)) == (3, none)
}
