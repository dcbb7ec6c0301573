// Shapes, sketches and terms for the other tests.
import ./limits { Limits, Range }
import ./pieces { Outline }
import ./prices { Prices, Tier }
import ./sketches { Grams, Ml, Pump, Sketch }
import ./stacks { Corner, Dimensions, Length, Mm, Section, Shape }
import ./terms { Terms }

pub fn upright(shape: Shape, height: Length, width: Length, depth: Length) -> Section {
  Section {
    shape,
    height_mm: height,
    bottom: Dimensions { width_mm: width, depth_mm: depth },
    top: none,
  }
}

pub fn block(height: Length, width: Length, depth: Length) -> Section {
  upright(:rectangle, height, width, depth)
}

pub fn cylinder(height: Length, diameter: Length) -> Section {
  upright(:oval, height, diameter, diameter)
}

pub fn tapered(section: Section, width: Length, depth: Length) -> Section {
  Section { ..section, top: Dimensions { width_mm: width, depth_mm: depth } }
}

pub fn rounded(section: Section, bottom: Corner, top: Corner) -> Section {
  Section {
    ..section,
    bottom: Dimensions { ..section.bottom, corner_mm: bottom },
    top: Dimensions { ..(section.top else section.bottom), corner_mm: top },
  }
}

pub fn soft_block(height: Length, width: Length, depth: Length, corner_mm: Corner) -> Section {
  Section {
    ..block(height, width, depth),
    bottom: Dimensions { width_mm: width, depth_mm: depth, corner_mm },
  }
}

// A square-shouldered bottle, 80 mm high. Its walls and neck are 3 mm thick, its shoulder is 4 mm
// and its base is 6 mm.
pub fn flacon() -> Sketch {
  Sketch {
    name: "Flacon",
    label_ml: 50,
    quantity: 10_000,
    outer: [block(70, 46, 30), cylinder(10, 16)],
    base_mm: 6,
    inner: [block(60, 40, 24), cylinder(14, 10)],
    pump: Pump {
      body_diameter_mm: 8,
      body_length_mm: 20,
      tube_diameter_mm: 2,
      tube_length_mm: 53,
      weight_g: 12,
    },
  }
}

// The flacon with rounded corners.
pub fn soft_flacon(outer_corner: Corner = 8, inner_corner: Corner = 5) -> Sketch {
  Sketch {
    ..flacon(),
    outer: [soft_block(70, 46, 30, outer_corner), cylinder(10, 16)],
    inner: [soft_block(60, 40, 24, inner_corner), cylinder(14, 10)],
  }
}

// Its shoulders run from rounded rectangles into a round neck, with no ledge.
pub fn blended_flacon(shoulder_corner: Corner = 8) -> Sketch {
  Sketch {
    ..flacon(),
    outer: [
      soft_block(55, 46, 30, 8),
      rounded(tapered(block(20, 46, 30), 16, 16), 8, shoulder_corner),
      cylinder(10, 16),
    ],
    inner: [
      soft_block(49, 40, 24, 5),
      rounded(tapered(block(20, 40, 24), 10, 10), 5, 5),
      cylinder(10, 10),
    ],
    pump: Pump { ..flacon().pump, tube_length_mm: 58 },
  }
}

pub type Step = Int where 0 <= it <= 15

// A rectangle's radii at its bottom and its top, in fifteenths of the most that they can be.
pub type Corners = [Step; 2]?

pub data DrawnSection { shape: Shape, height: Step, sizes: [Step; 4], corners: Corners }

// A generated Sketch is hardly ever a bottle, but one of these always is.
pub data Drawing {
  outer: [DrawnSection; 3],
  inner: [DrawnSection; 3],
  base: Step,
  label: Step,
  pump: Step,
}

fn DrawnSection.section(self, height: Int, least: Int, step: Int) -> Section {
  sizes = @sizes.map(steps => Mm(least + step * steps))
  section = tapered(upright(@shape, Mm(height), sizes[0], sizes[1]), sizes[2], sizes[3])
  rounded_by(section, @corners)
}

pub fn rounded_by(section: Section, fifteenths: Corners) -> Section {
  if section.shape is :oval { return section }
  steps = fifteenths else return section
  most = [section.bottom, section.top else section.bottom].map(
    end => min(end.width_mm, end.depth_mm).units / 2
  )
  rounded(section, Mm.units(most[0] * steps[0] / 15), Mm.units(most[1] * steps[1] / 15))
}

// The inside is 5 to 20 mm across, and the outside 29 to 59 mm. Their sections end at different
// heights.
pub fn Drawing.sketch(self) -> Sketch {
  (base, heights) = (1 + @base, @inner.map(drawn => 1 + drawn.height))
  rim = base + heights.sum()
  (first, second) = (1 + (rim - 3) * @outer[0].height / 30, 1 + (rim - 3) * @outer[1].height / 30)
  outer_heights = [first, second, rim - first - second]
  Sketch {
    ..flacon(),
    label_ml: Ml.units(1 + 200 * @label),
    outer: List.filled_by(3, i => @outer[i].section(outer_heights[i], 29, 2)),
    base_mm: Mm(base),
    inner: List.filled_by(3, i => @inner[i].section(heights[i], 5, 1)),
    pump: Pump {
      body_diameter_mm: 4.9,
      body_length_mm: Mm(heights[2]),
      tube_diameter_mm: Mm.units(10 + 30 * @pump),
      tube_length_mm: Mm(heights[1]),
      weight_g: Grams(@pump),
      center_above_rim_mm: Mm(@base),
    },
  }
}

// A bottle with a nearly flat section in each shape, at about the same height.
pub data Fold { outer: [DrawnSection; 3], inner: [DrawnSection; 3], offset: Step, top: Step }

fn DrawnSection.flat(self, least: Int, step: Int) -> Section {
  heights: [Length; 6] = [0.01, 0.02, 0.04, 0.05, 0.1, 0.2]
  Section { ..@section(1, least, step), height_mm: heights[@height % 6] }
}

fn DrawnSection.straight(self, height: Mm, least: Int, step: Int) -> Section {
  Section { ..@section(1, least, step), height_mm: height, top: none }
}

// Its sizes are a Drawing's. The rim is 0.5 to 8 mm above the inner fold.
pub fn Fold.sketch(self) -> Sketch {
  (inner_fold, outer_fold) = (@inner[1].flat(5, 1), @outer[1].flat(29, 2))
  (above, outer_below) = (Mm.units(50 + 50 * @top), Mm.units(185 + 2 * @offset))
  rim = 2 + inner_fold.height_mm + above
  Sketch {
    ..flacon(),
    outer: [
      @outer[0].straight(outer_below, 29, 2),
      outer_fold,
      @outer[2].straight(rim - outer_below - outer_fold.height_mm, 29, 2),
    ],
    base_mm: 1,
    inner: [@inner[0].straight(1, 5, 1), inner_fold, @inner[2].straight(above, 5, 1)],
    pump: tiny_pump(),
  }
}

// How far an outline reaches along a unit vector.
pub fn extent(outline: Outline, x: F64, y: F64) -> F64 {
  (a, b) = (F64(outline.width) / 2.0 * x, F64(outline.depth) / 2.0 * y)
  if outline.shape is :oval { return (a * a + b * b).sqrt() }
  a.abs() + b.abs() - F64(outline.corner_diameter) / 2.0 * (x.abs() + y.abs() - 1.0)
}

pub fn tiny_pump() -> Pump {
  Pump {
    body_diameter_mm: 0.1,
    body_length_mm: 0.1,
    tube_diameter_mm: 0.1,
    tube_length_mm: 0.1,
    weight_g: 0,
  }
}

// The flacon is well within these.
pub fn roomy_limits() -> Limits {
  Limits {
    wall_mm: Range { min: 2, max: 20 },
    max_taper_deg: 70,
    allows_ledges: true,
    neck_mm: Range { min: 13, max: 20 },
    bore_mm: Range { min: 8, max: 12 },
    glass_weight_g: Range { min: 10, max: 400 },
  }
}

pub fn usual_prices() -> Prices {
  Prices {
    mold_eur: 8_500,
    tiers: [
      Tier { min_quantity: 5_000, bottle_eur: 0.6, glass_eur_per_kg: 1.5 },
      Tier { min_quantity: 10_000, bottle_eur: 0.42, glass_eur_per_kg: 1.2 },
    ],
  }
}

pub fn usual_terms() -> Terms { Terms { limits: roomy_limits(), prices: usual_prices() } }
