// A slow, plain version of trapping, written from README.md. It calls none of the program's code.
import ./color { Color }
import ./pictures { Page }

pub fn inks(color: Color) -> [Int; 4] {
  [Int(color.cyan), Int(color.magenta), Int(color.yellow), Int(color.black)]
}

// In hundredths for a solid ink.
pub fn density(color: Color) -> Int {
  [c, m, y, k] = inks(color)
  60 * c + 76 * m + 16 * y + 170 * k
}

fn has_more_of_an_ink(a: Color, b: Color, step: Int) -> Bool {
  [0, 1, 2, 3].any(i => inks(a)[i] - inks(b)[i] >= step)
}

fn is_boundary(light: Color, dark: Color, step: Int) -> Bool {
  has_more_of_an_ink(dark, light, step)
    and (density(light), light.black, light.magenta, light.cyan)
      < (density(dark), dark.black, dark.magenta, dark.cyan)
}

fn should_spread(source: Color, target: Color, step: Int) -> Bool {
  is_boundary(source, target, step) and has_more_of_an_ink(source, target, step)
}

// Returns the places on the page that are no farther than `radius` from (x, y).
pub fn places_near(page: Page, x: Int, y: Int, radius: Int) -> List<(Int, Int)> {
  var places = List<(Int, Int)>()
  for v in max(y - radius, 0)..min(y + radius + 1, page.size) {
    for u in max(x - radius, 0)..min(x + radius + 1, page[v].size) {
      if (u - x) * (u - x) + (v - y) * (v - y) <= radius * radius { places.push((u, v)) }
    }
  }

  places
}

pub fn plain_trap(page: Page, width: Int, step: Int, limit: Int) -> Page {
  is_edge = List.filled_by(page.size, y => List.filled_by(page[y].size, x => {
    places_near(page, x, y, 1).any(((u, v)) => is_boundary(page[y][x], page[v][u], step))
  }))

  List.filled_by(page.size, y => List.filled_by(page[y].size, x => {
    target = page[y][x]
    reach = if density(target) >= 120 * 255 { width } else { (width + 1) / 2 }
    var added = [0; 4]
    for (u, v) in places_near(page, x, y, reach) {
      if is_edge[v][u] and should_spread(page[v][u], target, step) {
        for i in 0..4 {
          added[i] = max(added[i], inks(page[v][u])[i] - inks(target)[i])
        }
      }
    }

    room = max(limit - inks(target).sum(), 0)
    needed = added.sum()
    mixed = List.filled_by(4, i => {
      u8(inks(target)[i] + if needed > room { added[i] * room / needed } else { added[i] })
    })

    Color { cyan: mixed[0], magenta: mixed[1], yellow: mixed[2], black: mixed[3] }
  }))
}
