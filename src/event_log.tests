fn event_at(seconds: Int) -> Event {
  Event { seconds, source: :controller(0), bit: 0, change: :raised }
}

test "the latest thousand events keep their numbers, even if more than that come at once" {
  var log = EventLog(), total = 0
  for count in [each(0, 1, 999, 1_000, 1_484), each(0, 1, 2, 1_484)] {
    log.record(List.filled_by(count, i => event_at(total + i + 1)))
    total += count
  }

  expect log.latest_number == total
  for number in -1..=total + 1 {
    is_kept = 1 <= number <= total and total - number < 1_000
    expect log.get(number) == if is_kept { event_at(number) } else { none }
  }
}
