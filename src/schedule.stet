// Decides when a chapter gets its turn: once its files have been quiet for the settling time.

// What was noticed about a chapter.
pub type Hint =
  | writing  // It was written to, and is still open.
  | saved    // It was closed, or renamed into place.
  | missing  // It was deleted or moved away.
  | other    // Anything else that may bear on it, such as a change to its braille.

// A file that's still open may be in the middle of a slow save, so it gets longer. It can't wait to
// be closed, since some word processors keep a document open all day.
const patience = 5

pub data Waiting { noticed: MonotonicTime, is_open: Bool, was_saved: Bool, was_missing: Bool }

// `was_missing` means that the chapter was known to be missing all through its wait.
pub data Turn { chapter: Text, was_saved: Bool, was_missing: Bool = false }

pub type Schedule { pub readonly settle: Duration, pub readonly waiting: Map<Text, Waiting> }
  claim @settle > 0s

pub fn Schedule.new(settle: Duration) -> Schedule {
  require settle > 0s

  Schedule { settle, waiting: Map() }
}

// Starts the chapter's wait, or starts it again.
pub fn Schedule.notice(edit self, chapter: Str, hint: Hint, now: MonotonicTime) {
  claim @waiting.get(chapter)?.noticed == now

  // A write leaves it open and a save closes it. Nothing else changes that, or counts as a save.
  claim @waiting.get(chapter) is some(waiting) and match hint {
    :writing => waiting.is_open and waiting.was_saved
    :saved => not waiting.is_open and waiting.was_saved
    :missing | :other => waiting.is_open == ((old @waiting).get(chapter)?.is_open else false)
      and waiting.was_saved == ((old @waiting).get(chapter)?.was_saved else false)
  }

  // It only counts as missing if it was reported so, and hasn't been written since.
  claim if @waiting.get(chapter)?.was_missing == true {
    hint is :missing or (hint is :other and (old @waiting).get(chapter)?.was_missing == true)
  }

  claim every name: Text {
    if name != chapter { @waiting.get(name) == (old @waiting).get(name) }
  }

  before = @waiting.get(chapter)
  @waiting[chapter] = Waiting {
    noticed: now,
    is_open: hint is :writing or (hint is not :saved and before?.is_open == true),
    was_saved: hint is :writing | :saved or before?.was_saved == true,
    was_missing: hint is :missing or (hint is :other and before?.was_missing == true),
  }
}

fn due(waiting: Waiting, settle: Duration) -> MonotonicTime {
  claim result == waiting.noticed + if waiting.is_open { settle * 5 } else { settle }

  waiting.noticed + if waiting.is_open { settle * patience } else { settle }
}

// Returns the chapter whose turn comes first, and when. Ties go by name, as a listener expects.
pub fn Schedule.first(self) -> (Text, MonotonicTime)? {
  claim every _, waiting in @waiting { result is some((_, time)) and time <= due(waiting, @settle) }

  claim if result is some((chapter, time)) {
    @waiting.get(chapter) is some(waiting) and time == due(waiting, @settle)
  }

  var first: (Text, MonotonicTime)? = none
  for chapter, waiting in @waiting {
    time = due(waiting, @settle)
    if first is some((name, earliest))
        and (earliest < time or (earliest == time and name < chapter)) {
      continue
    }

    first = (chapter, time)
  }

  first
}

pub fn Schedule.take_turn(edit self, now: MonotonicTime) -> Turn? {
  // No chapter is taken before it has settled.
  claim if result is some(turn) {
    (old @waiting).get(turn.chapter) is some(waiting)
      and waiting.noticed + @settle <= now
      and due(waiting, @settle) <= now
      and turn.was_saved == waiting.was_saved
      and turn.was_missing == waiting.was_missing
  }

  // There's always a turn if some chapter is due, and no other chapter is forgotten.
  claim every _, waiting in old @waiting {
    if due(waiting, @settle) <= now { result is not none }
  }

  claim every name: Text {
    @waiting.get(name) == if result?.chapter == name { none } else { (old @waiting).get(name) }
  }

  (chapter, time) = try @first()
  if time > now { return none }
  waiting = @waiting.swap_remove(chapter) else panic("the first chapter is waiting")
  Turn { chapter, was_saved: waiting.was_saved, was_missing: waiting.was_missing }
}
