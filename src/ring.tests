type Step = push | push_if(Bool) | remove(u8) | trim | release | burst(u8)

test "a ring holds what a list would" (steps: List<Step>) {
  var ring = Ring<Int>.new(), all = List<Int>(), start = 0
  for index, step in steps {
    match step {
      :push => {
        ring.push(index)
        all.push(index)
      }
      :push_if(is_wanted) => {
        ring.make_room(1, -1)
        ring.push_if(is_wanted, index)
        if is_wanted { all.push(index) }
      }
      :burst(count) => for item in 0..Int(count) {
        ring.push(item)
        all.push(item)
      }
      :trim => ring.trim(0)
      :release => {
        ring.release()
        start = all.size
      }
      :remove(count) => {
        start = min(start + Int(count), all.size)
        ring.remove_before(start)
      }
    }

    expect (ring.start, ring.end) == (start, all.size)
    for position in start..all.size { expect ring.at(position) == all[position] }
  }
}
