test "each change starts the wait again" {
  start = Clock.monotonic()
  var schedule = Schedule.new(1s)
  schedule.notice("a", :saved, start)
  schedule.notice("a", :other, start + 900ms)
  expect schedule.take_turn(start + 1899ms) is none
  expect schedule.take_turn(start + 1900ms) == Turn { chapter: "a", was_saved: true }
  expect schedule.first() is none
}

test "a file that's still open waits longer, until it's closed" {
  start = Clock.monotonic()
  var schedule = Schedule.new(1s)
  schedule.notice("a", :writing, start)
  schedule.notice("a", :other, start)
  expect schedule.first()?.1 == start + 5s
  schedule.notice("a", :saved, start + 2s)
  expect schedule.first()?.1 == start + 3s
}

test "a chapter that keeps changing doesn't hold up the others" {
  start = Clock.monotonic()
  var schedule = Schedule.new(1s)
  for chapter in ["a", "b", "c"] { schedule.notice(chapter, :other, start) }
  schedule.notice("a", :saved, start + 500ms)
  turns = [0, 1, 2].filter_map(_ => schedule.take_turn(start + 1s))
  expect turns.map(turn => turn.chapter) == ["b", "c"]
  expect not turns.any(turn => turn.was_saved)
}

test "a chapter counts as missing until it's written or saved" {
  start = Clock.monotonic()
  var schedule = Schedule.new(1s)
  schedule.notice("a", :missing, start)
  later = each(Hint.all)
  schedule.notice("a", later, start)
  expect schedule.take_turn(start + 5s)?.was_missing == (later is :missing | :other)
}
