type SourceCount = Int where 1 <= it <= 9
type SmallTime = Int where 0 <= it <= 3  // With so few times, ties are common.

test "the first event is the one that a plain search finds" (
  source_count: SourceCount,
  changes: List<(u8, SmallTime?, Bool)>,
) {
  var agenda = Agenda(source_count), times = List.filled(source_count, idle)
  for (choice, time, only_forward) in changes {
    source = Int(choice) % source_count
    at: Int = time else idle
    if only_forward { agenda.bring_forward(source, at) } else { agenda.set(source, at) }
    if not only_forward or at < times[source] { times[source] = at }

    expect agenda.first().at == times.min()
    if agenda.first().at != idle {
      expect agenda.first().source == times.find(agenda.first().at)
    }
  }
}
