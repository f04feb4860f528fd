import ./examples { Example }
import ./helpers { box, favored, line, point, scribbles }
import ./old_links
import ./plate
import ./template { Template }
import ./wording

test "a drawing and its settings come back from their link" (drawing: Drawing, settings: Settings) {
  expect unpack(pack(drawing, settings)) == some((drawing, some(settings)))
}

test "links of each version, detail and step still open" {
  one_line = Drawing {
    strokes: [Stroke { ..line(point(400, 600), point(1200, 600)), name: "Line 1" }],
  }

  expect unpack(old_links.version_1) == some((one_line, none))
  for (text, detail) in [
    (old_links.version_2_fine, Detail.fine),
    (old_links.version_2_medium, Detail.medium),
    (old_links.version_2_by_hand, Detail.by_hand),
  ] {
    expect unpack(text) == some((one_line, some(Settings(detail, :exact))))
  }

  for (text, detail, step) in [
    (old_links.version_3_by_hand_exact, Detail.by_hand, DepthStep.exact),
    (old_links.version_3_fine_two_mm, Detail.fine, DepthStep.two_mm),
    (old_links.version_3_medium_five_mm, Detail.medium, DepthStep.five_mm),
  ] {
    expect unpack(text) == some((one_line, some(Settings(detail, step))))
  }
}

test "a link to a favored stroke still opens" {
  wire = favored(Stroke { ..line(point(400, 600), point(1200, 600)), name: "Line 1" })
  expect unpack(old_links.version_3_favored)
    == some((Drawing { strokes: [wire] }, some(Settings(:by_hand, :exact))))
}

test "an older link gives any drawing back, with no settings or at Exact" (drawing: Drawing) {
  bytes = codec.from_base64(pack(drawing, Settings(:fine, :five_mm))) else panic("a link is base64")
  expect unpack(codec.base64_url([u8(1)] + bytes[5..])) == some((drawing, none))
  expect unpack(codec.base64_url([u8(2), 0, 1] + bytes[5..]))
    == some((drawing, some(Settings(:medium, :exact))))
}

test "a link of an unknown version, detail or step is refused" {
  expect unpack(codec.base64_url([2, 0, 2, 0, 0])) is not none
  for bytes in [[u8(2), 0, 3, 0, 0], [3, 0, 2, 0, 0], [4, 0, 2, 0, 0], [0, 0, 0, 0, 0]] {
    expect unpack(codec.base64_url(bytes)) is none
  }

  expect unpack(codec.base64_url([3, 0, 2, 0, 2, 0, 0])) is not none
  for bytes in [[u8(3), 0, 2, 0, 3, 0, 0], [3, 0, 3, 0, 2, 0, 0], [4, 0, 2, 0, 2, 0, 0]] {
    expect unpack(codec.base64_url(bytes)) is none
  }
}

test "the largest drawing comes back from its link" {
  points = List.filled_by(400, i => Point { x: 1600 - i, y: 1200 - 3 * i })
  name = "é".repeat(20)
  largest = Drawing { strokes: scribbles(1, 100, 1).map(it => Stroke { ..it, name, points }) }
  expect unpack(pack(largest, Settings(:by_hand, :two_mm)))
    == some((largest, some(Settings(:by_hand, :two_mm))))
}

test "a link that's been cut short is refused" {
  text =
    pack(Drawing { strokes: [box(0, 0, 1600, 1200), box(5, 5, 9, 9)] }, Settings(:medium, :two_mm))
  for size in 0..text.size { expect unpack(text.first_bytes(size)) is none }
}

test "a damaged link is refused, or else makes a plate" (at: u8, byte: u8) {
  text = pack(
    Drawing { strokes: [Stroke { ..box(0, 0, 300, 200), is_solid: true }] },
    Settings(:fine, :exact),
  )
  var bytes = codec.from_base64(text) else panic("a link is base64")
  bytes[Int(at) % bytes.size] = byte
  if unpack(codec.base64_url(bytes)) is some((damaged, _)) {
    _ = plate.etch(damaged, Settings(:by_hand, :exact))
  }
}

expect Example.all.all(example => pack(example.drawing(), Settings(:fine, :exact)).size < 2500)

test "a curve that was saved with the steps of its pixels keeps them, and its arcs and sheets" {
  (drawing, _) = unpack(old_links.unsmoothed_curve) else panic("the link is whole")
  expect drawing.strokes[0].points.size == 12
  expect wording.summary(Template(plate.etch(drawing, Settings(:by_hand, :exact))))
    == "10 arcs on 6 sheets"
}
