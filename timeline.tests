type Day = Int where 0 <= it < 10

test "each day has the value that it was last given" (spans: List<(Day, Day)>) {
  var timeline = Timeline<Int>.new(-1), model = List.filled(10, -1)
  for value, (a, b) in spans {
    timeline.set(min(a, b), max(a, b), value)
    for day in min(a, b)..=max(a, b) { model[day] = value }

    expect List.filled_by(10, day => timeline.on(day)) == model
    expect timeline.on(-1) == -1 and timeline.on(10) == -1
  }
}
