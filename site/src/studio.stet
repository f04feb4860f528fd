// The drawing that's being worked on, and the plate that's made from it.
import ./examples { Example }
import ./plate { Plate }

pub var artwork = Example.planet.drawing()

pub live etched: Plate = plate.etch(@artwork, :fine)

pub fn open_example(example: Example) { @artwork = example.drawing() }
