type SmallTime = Int where 0 <= it <= 3  // With so few times, ties are common.
type Change = bring_forward(choice: u8, SmallTime?) | run_due(end: SmallTime, next: SmallTime?)

test "the sources that are due are those that a plain search finds" (changes: List<Change>) {
  source_count = each(1, 8, 9, 70)
  var agenda = Agenda(source_count), times = List.filled(source_count, idle)
  for change in changes {
    match change {
      :bring_forward(choice, time) => {
        source = Int(choice) % source_count
        at: Int = time else idle
        agenda.bring_forward(source, at)
        times[source] = min(times[source], at)
      }
      :run_due(end, time) => {
        next: Int = time else idle
        var ran = List<Size>(), expected = List<Size>()
        agenda.run_due(end, source => {
          ran.push(source)
          next
        })

        for source in 0..source_count {
          if times[source] >= end { continue }
          expected.push(source)
          times[source] = next
        }

        expect ran == expected
      }
    }

    expect agenda.earliest() == times.min()
  }
}
