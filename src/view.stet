// Draws what lingers in the eye. Each light leaves a trail around its ring, and lights whose rings
// overlap are averaged there.
import ./canvas { Canvas }
import ./eye { Arc }
import ./layout { Layout, Light }
import ./png { Image }
import ./srgb
import ./trail { Mix, add_trail, sectors_per_ring }

pub type Pixels = Int where 16 <= it <= 4096

const views_per_row = 4

// Returns a black image with room for this many views.
pub fn new_sheet(views: Size, size: Pixels) -> Image {
  require views > 0

  (width, height) = (size * min(views, views_per_row), size * views.ceil_div(views_per_row))
  Image { width, height, rgb: List.filled(3 * width * height, u8(0)) }
}

// Draws the view with this number, counting from 0 and in rows.
pub fn draw(edit sheet: Image, number: Size, size: Pixels, layout: Layout, arcs: [Arc]) {
  canvas = expose(layout, arcs, size)
  (left, top) = (size * (number % views_per_row), size * (number / views_per_row))
  for y in 0..size {
    for x in 0..size {
      at = 3 * ((top + y) * sheet.width + left + x)
      for channel, amount in canvas.color_at(x, y) {
        sheet.rgb[at + channel] = srgb.from_light(amount)
      }
    }
  }
}

// Where a light's ring begins or ends, on the way out from the hub.
data Edge { radius_mm: F64, begins: Bool, light: Light }

fn ring_edges(layout: Layout) -> List<Edge> {
  var edges = List<Edge>()
  for light in layout.lights() {
    edges.push(Edge { radius_mm: max(0.0, light.inner_mm), begins: true, light })
    edges.push(Edge { radius_mm: light.outer_mm, begins: false, light })
  }

  edges.sorted_by(edge => (edge.radius_mm, edge.begins))
}

// The same lights pass all the way from one edge to the next, so that's where they're averaged.
// Within a whole pixel, lights that overlap couldn't be told from lights side by side.
fn expose(layout: Layout, arcs: [Arc], size: Pixels) -> Canvas {
  var canvas = Canvas(size)
  pixels_per_mm = F64(size) / 2.0 / layout.radius_mm()
  var ring = List.filled(sectors_per_ring, Mix {}), lights = 0, inner = 0.0
  for edge in ring_edges(layout) {
    outer = edge.radius_mm * pixels_per_mm
    if lights > 0 and inner < outer {
      canvas.add_ring(ring.map(mix => mix.average()), inner, outer)
    }

    inner = outer
    change = if edge.begins { 1 } else { -1 }
    lights += change
    if lights == 0 {
      ring.fill(Mix {})
    } else {
      // A trail is worked out again to take it away, since thousands of them may overlap.
      add_trail(edit ring, layout, edge.light, arcs, F64(change))
    }
  }

  canvas
}
