// Turns a drawing of a floor into a graph, and draws movers on it.

import routes { Edge, Plan }

// In a drawing, # is a wall and anything else is floor. Its rows all have the same width.
pub type Floor { rows: List<Text>, width: Size }

pub fn Floor.new(drawing: Str) -> Floor {
  rows: List<Text> = drawing.lines().map(row => copy row)
  Floor { width: rows[0].size, rows }
}

pub fn Floor.node_count(self) -> Size { @width * @rows.size }

pub fn Floor.node(self, x: Int, y: Int) -> Int { y * @width + x }

// Joins each square of floor to those beside, above and below it.
pub fn Floor.edges(self) -> List<Edge> {
  var edges = List<Edge>()
  for y in 0..@rows.size {
    for x in 0..@width {
      for (next_x, next_y) in [(x + 1, y), (x, y + 1)] {
        if @is_floor(x, y) and @is_floor(next_x, next_y) {
          edges.push(Edge { from: @node(x, y), to: @node(next_x, next_y) })
        }
      }
    }
  }

  edges
}

fn Floor.is_floor(self, x: Int, y: Int) -> Bool {
  x < @width and y < @rows.size and @rows[y][x] != '#'
}

// Draws one row at one tick, with a letter for each mover.
pub fn Floor.draw_row(self, plan: Plan, y: Int, tick: Size) -> Text {
  var row = ""
  for x in 0..@width {
    mover = plan.paths.find_where(path => path[tick] == @node(x, y))
    row.push(if mover is some(index) { 'A' + u8(index) } else { @rows[y][x] })
  }

  row
}

pub fn Floor.height(self) -> Size { @rows.size }
