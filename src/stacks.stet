// A shape as a sketch gives it, which is a stack of sections. They share one upright axis, and
// their widths run the same way.
import format { Levels, Reader }
import json { Json }

pub type Mm = Decimal(2)
pub type Length = Mm where 0.01 <= it <= 500
pub type Corner = Mm where 0 <= it <= 250

pub fn mm(hundredths: Int) -> Mm { Mm.units(hundredths) }

pub type Shape = oval | rectangle

// A rectangle's corners are quarter circles with a radius of `corner_mm`.
pub data Dimensions { width_mm: Length, depth_mm: Length, corner_mm: Corner = 0 }
  where 2 * corner_mm.units <= min(width_mm.units, depth_mm.units),
    "corner_mm can't be more than half the width or the depth"

// Its sides run straight from `bottom` to `top`, and are upright if it has no `top`.
pub data Section { shape: Shape, height_mm: Length, bottom: Dimensions, top: Dimensions? }
  where corners_suit(shape, bottom, top)

fn corners_suit(shape: Shape, bottom: Dimensions, top: Dimensions?) -> Bool {
  shape is :rectangle or (bottom.corner_mm == 0 and (top else bottom).corner_mm == 0)
}

// A Section as it's sent, before its shape is compared with its corners.
data SentSection is Json { shape: Shape, height_mm: Length, bottom: Dimensions, top: Dimensions? }

// A plain `is Json` would read and write the same sections. But the tests in scenes/access.tests
// lose track of a list's item if they see its `where`, and then try no sound rectangle or `top`.
pub Section is Json {
  fn put_to(self, edit out: json.Out, depth: Levels) {
    Section { shape, height_mm, bottom, top } = self
    SentSection { shape, height_mm, bottom, top }.put_to(edit out, depth)
  }

  fn get_from<I: Reader of json.In>(edit input: I, depth: Levels) -> Section? {
    SentSection { shape, height_mm, bottom, top } = try SentSection.get_from(edit input, depth)
    if not corners_suit(shape, bottom, top) {
      input.is_unlike("an oval can't have a corner_mm")
      return none
    }

    Section { shape, height_mm, bottom, top }
  }
}

// From the bottom up.
pub type Stack = List<Section>
  where 1 <= it.size <= 100 and it.sum(section => section.height_mm.units) <= 50_000,
    "must have 1 to 100 sections, and be at most 500 mm high"
