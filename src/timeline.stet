// Simulated time: events come out by tick, and in the order that they were added within a tick.

// Billions of steps, each with delays of billions of ticks, add up to more than 64 bits.
pub type Tick = i128

// A crash sends a notice to every process, so there are far more events than ticks. Only the ticks
// go in the heap.
pub type Timeline<T> {
  pub readonly now: Tick = 0,
  ticks: Heap<Tick> = Heap(),
  events: Map<Tick, List<T>> = Map(),
}
  claim every tick, _ in @events { @ticks.items().has(tick) }

  // Time never goes back.
  claim every method { @now >= old @now }
  claim is_heap(@ticks.items(), (a, b) => a < b) and every tick in @ticks.items() { tick >= @now }

pub spec fn Timeline.has(self, event: T) -> Bool {
  any _, batch in @events { batch.has(event) }
}

pub fn Timeline.new<T>() -> Timeline<T> { Timeline {} }

pub fn Timeline.schedule(edit self, delay: Size, take event: T) {
  claim @has(old event)
  claim every other: T {
    if (old self).has(other) { @has(other) }
  }

  tick = @now + delay
  if not @events.has(tick) { @ticks.push(tick, (a, b) => a < b) }
  @events.get_or_insert(tick, []).push(event)
}

// Moves on to the next tick at which something happens, and returns its events.
pub fn Timeline.advance(edit self) -> List<T>? {
  claim every event: T {
    if (old self).has(event) { result is some(batch) and (batch.has(event) or @has(event)) }
  }

  @now = try @ticks.pop((a, b) => a < b)
  @events.swap_remove(@now) else panic("every tick in the heap has events")
}

test "events come out by tick, and ties keep their order" {
  var timeline = Timeline<Int>()
  timeline.schedule(5, 1)
  timeline.schedule(2, 2)
  timeline.schedule(5, 3)
  expect timeline.advance() == [2] and timeline.now == 2

  timeline.schedule(3, 4)
  timeline.schedule(0, 5)
  expect timeline.advance() == [5] and timeline.now == 2
  expect timeline.advance() == [1, 3, 4] and timeline.now == 5
  expect timeline.advance() is none
}

// For each delay, schedules an event that much later. For each none, advances.
test "every event comes out at its exact tick, however long the delays" (moves: List<Size?>) {
  var timeline = Timeline<Int>()
  var now: i128 = 0, waiting = List<(i128, Int)>()
  for event, move in moves {
    if move is some(delay) {
      timeline.schedule(delay, event)
      waiting.push((now + delay, event))
      continue
    }

    now = waiting.map(((tick, _)) => tick).min() else now
    due = waiting.filter_map(((tick, waiter)) => if tick == now { waiter } else { none })
    waiting.retain(((tick, _)) => tick != now)
    expect (timeline.advance() else []) == due and timeline.now == now
  }
}
