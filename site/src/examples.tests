import ./plate
import ./sampling
import ./settings { Settings }

test "each example has arcs that a solid trims, and names that tell its strokes apart" {
  for example in Example.all {
    strokes = example.drawing().strokes
    expect Set.of(strokes.map(it => it.name)).size == strokes.size
    expect plate.etch(example.drawing(), Settings(:medium, :exact)).trimmed_count() > 20
  }
}

expect Example.all.all(example => not example.drawing().strokes.any(it => it.is_favored))

test "the bars of the cage meet at its corners" {
  var ends = List<sampling.Sample>()
  for stroke in caged_star()[1..] {
    ends.append(sampling.sample(stroke, :medium).filter(it => it.is_corner))
  }

  for end in ends {
    expect ends.count(it => it.at == end.at and (it.depth - end.depth).abs() <= 6) == 3
  }
}
