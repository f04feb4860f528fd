import ./examples { Example }
import ./helpers { box, scribbles }
import ./plate

test "a drawing comes back from its link" (drawing: Drawing) {
  expect unpack(pack(drawing)) == drawing
}

test "the largest drawing comes back from its link" {
  points = List.filled_by(400, i => Point { x: 1600 - i, y: 1200 - 3 * i })
  name = "é".repeat(20)
  largest = Drawing { strokes: scribbles(1, 100, 1).map(it => Stroke { ..it, name, points }) }
  expect unpack(pack(largest)) == largest
}

test "a link that's been cut short is refused" {
  text = pack(Drawing { strokes: [box(0, 0, 1600, 1200), box(5, 5, 9, 9)] })
  for size in 0..text.size { expect unpack(text.first_bytes(size)) is none }
}

test "a damaged link is refused, or else makes a plate" (at: u8, byte: u8) {
  text = pack(Drawing { strokes: [Stroke { ..box(0, 0, 300, 200), is_solid: true }] })
  var bytes = codec.from_base64(text) else panic("a link is base64")
  bytes[Int(at) % bytes.size] = byte
  if unpack(codec.base64_url(bytes)) is some(damaged) { _ = plate.etch(damaged, :by_hand) }
}

expect Example.all.all(example => pack(example.drawing()).size < 2500)
