// Shapes for the other tests.
import ./stacks { Dimensions, Length, Section, Shape }

pub fn upright(shape: Shape, height: Length, width: Length, depth: Length) -> Section {
  Section { shape, height_mm: height, bottom: Dimensions { width_mm: width, depth_mm: depth }, top: none }
}

pub fn block(height: Length, width: Length, depth: Length) -> Section {
  upright(:rectangle, height, width, depth)
}

pub fn cylinder(height: Length, diameter: Length) -> Section {
  upright(:oval, height, diameter, diameter)
}

pub fn tapered(section: Section, width: Length, depth: Length) -> Section {
  Section { ..section, top: Dimensions { width_mm: width, depth_mm: depth } }
}
