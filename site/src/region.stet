// The inside of a closed outline. Trimming asks about it millions of times, so its edges are filed
// by the horizontal bands that they pass through.
import ./geometry { Point, plate_height }

const band_height = 10
const band_count = plate_height / band_height + 1

type Band = Int where 0 <= it < band_count

data Edge { from: Point, to: Point }

pub type Region { edges: List<Edge>, bands: List<List<Edge>> }
  claim @bands.size == band_count
  claim every band in 0..band_count { @bands[band] == @edges.filter(edge => edge.meets(band)) }

// The path has to end where it began.
pub fn Region.new(path: [Point]) -> Region {
  require path.size > 0

  // Every side of the outline is an edge, however many there are.
  claim result.edges.size == path.size - 1
  claim every i, edge in result.edges { edge.from == path[i] and edge.to == path[i + 1] }

  edges = List.filled_by(path.size - 1, i => Edge { from: path[i], to: path[i + 1] })
  var bands = List<List<Edge>>()
  for band in 0..band_count { bands.push(edges.filter(edge => edge.meets(band))) }
  Region { edges, bands }
}

// A place is inside if the outline winds around it, so a loop that overlaps itself has no holes.
pub fn Region.contains(self, place: Point) -> Bool {
  claim result == (@edges.sum(edge => edge.winding(place)) != 0)

  @bands[place.y / band_height].sum(edge => edge.winding(place)) != 0
}

fn Edge.meets(self, band: Band) -> Bool {
  min(@from.y, @to.y) < (band + 1) * band_height and max(@from.y, @to.y) > band * band_height
}

// An edge that passes to the right of the place counts 1 going down, and -1 going up.
fn Edge.winding(self, place: Point) -> Int {
  (x, y) = (place.x, place.y)
  side = (@to.x - @from.x) * (y - @from.y) - (x - @from.x) * (@to.y - @from.y)
  if @from.y <= y < @to.y and side > 0 { return 1 }
  if @to.y <= y < @from.y and side < 0 { return -1 }
  0
}
