import ./examples { Example }
import ./helpers { box, line, point, scribbles }
import ./plate

test "a drawing and its detail come back from their link" (drawing: Drawing, detail: Detail) {
  expect unpack(pack(drawing, detail)) == some((drawing, some(detail)))
}

// People keep links, so these have to go on meaning the same.
test "links of each version and each detail still open" {
  one_line = Drawing {
    strokes: [Stroke { ..line(point(400, 600), point(1200, 600)), name: "Line 1" }],
  }

  expect unpack("AQABAAZMaW5lIDEETAPoA-gAAAACAZACWASwAlg") == some((one_line, none))
  for (head, detail) in [("AgAA", Detail.fine), ("AgAB", :medium), ("AgAC", :by_hand)] {
    expect unpack("{head}AAEABkxpbmUgMQRMA-gD6AAAAAIBkAJYBLACWA") == some((one_line, some(detail)))
  }
}

test "an older link gives any drawing back, with no detail" (drawing: Drawing) {
  bytes = codec.from_base64(pack(drawing, :fine)) else panic("a link is base64")
  expect unpack(codec.base64_url([u8(1)] + bytes[3..])) == some((drawing, none))
}

test "a link of an unknown version or detail is refused" {
  expect unpack(codec.base64_url([2, 0, 2, 0, 0])) is not none
  for bytes in [[u8(2), 0, 3, 0, 0], [3, 0, 2, 0, 0], [0, 0, 0, 0, 0]] {
    expect unpack(codec.base64_url(bytes)) is none
  }
}

test "the largest drawing comes back from its link" {
  points = List.filled_by(400, i => Point { x: 1600 - i, y: 1200 - 3 * i })
  name = "é".repeat(20)
  largest = Drawing { strokes: scribbles(1, 100, 1).map(it => Stroke { ..it, name, points }) }
  expect unpack(pack(largest, :by_hand)) == some((largest, some(Detail.by_hand)))
}

test "a link that's been cut short is refused" {
  text = pack(Drawing { strokes: [box(0, 0, 1600, 1200), box(5, 5, 9, 9)] }, :medium)
  for size in 0..text.size { expect unpack(text.first_bytes(size)) is none }
}

test "a damaged link is refused, or else makes a plate" (at: u8, byte: u8) {
  text = pack(Drawing { strokes: [Stroke { ..box(0, 0, 300, 200), is_solid: true }] }, :fine)
  var bytes = codec.from_base64(text) else panic("a link is base64")
  bytes[Int(at) % bytes.size] = byte
  if unpack(codec.base64_url(bytes)) is some((damaged, _)) { _ = plate.etch(damaged, :by_hand) }
}

expect Example.all.all(example => pack(example.drawing(), :fine).size < 2500)
