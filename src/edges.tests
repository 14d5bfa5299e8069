import ./jobs { defaults }
import ./pictures { color_of, picture, row_of }

// Returns the edges of the middle one of three rows.
fn edges_in(text: Str) -> List<Edge> {
  rows = picture(text).map(colors => row_of(colors))
  find_edges(rows, 1, defaults)
}

fn edge(start: Int, end: Int, letter: u8) -> Edge {
  Edge { start, end, value: Offer { color: color_of(letter), ink: color_of(letter) } }
}

test "only the lighter side of a boundary is an edge" {
  expect edges_in("...... YYKKCC ......") == [edge(1, 2, 'Y'), edge(4, 5, 'C')]
  expect edges_in("YYY KKK CCC").is_empty()
}

test "a boundary above or below makes one edge for each color" {
  expect edges_in("KK.... YYYCCC ..KKK.") == [edge(0, 3, 'Y'), edge(3, 5, 'C')]
}

test "a darker neighbor makes an edge even if it shares the ink" {
  expect edges_in("RRR RYR RRR") == [edge(1, 2, 'Y')]
}

test "paper and a corner make no edge" {
  expect edges_in("..... .Y.K. .....").is_empty()
  expect edges_in("K.K .Y. K.K").is_empty()
}

test "a boundary is found at any place in a block, and at the page's sides" {
  for x in 0..65 {
    blank = ".".repeat(66)
    expect edges_in("{blank} {"Y".repeat(x + 1)}{"K".repeat(65 - x)} {blank}")
      == [edge(x, x + 1, 'Y')]
    expect edges_in("{blank} {"K".repeat(x + 1)}{"Y".repeat(65 - x)} {blank}")
      == [edge(x + 1, x + 2, 'Y')]
  }
}
