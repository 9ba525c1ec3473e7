import random

fn note(id: Int, start: Time) -> Note { Note { id, key: 60, velocity: 100, start } }

test "events come out in order, whatever order they went in" (seed: u64) {
  in_order: List<Event> = [
    Event(:play, note(8, 3), 5),
    Event(:release, note(8, 3), 5),
    Event(:play, note(1, 5), 5),
    Event(:release, note(1, 5), 5),
    Event(:start, note(2, 5), 5),
    Event(:release, note(2, 5), 5),
    Event(:start, note(0, 6), 6),
  ]

  // The releases of the notes that are played come by themselves.
  var shuffled = in_order.filter(event => not (event.is_release() and event.id is 8 | 1))
  var rng = random.new(seed), agenda = Agenda(), taken = List<Event>()
  rng.shuffle(edit shuffled)
  for event in shuffled { agenda.add(event) }
  expect agenda.next_at() == 3
  for now in 0..9 {
    while agenda.take_due(now) is some(event) {
      expect event.at() == now
      taken.push(event)
    }
  }

  expect taken == in_order and agenda.next_at() is none
}
