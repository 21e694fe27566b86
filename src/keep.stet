// The places that a reviewer has checked. Borders are known by their positions in the atlas.
import ./bounds { Bounds }
import ./geometry { Point }
import ./keep_file { Kind }

// One line of the keep file. `borders` are in the order that it names them.
pub data Keep { line_number: Int, kind: Kind, borders: Set<Size>, box: Bounds }

pub fn Keep.is_for(self, first: Size, second: Size) -> Bool {
  @borders.has(first) and @borders.has(second)
}

pub fn Keep.has_in_box(self, point: Point) -> Bool { @box.overlaps(Bounds.of_point(point)) }

pub fn Keep.has_gap_in(self, border: Size, area: Bounds, neighbor: Size) -> Bool {
  @kind is :gap and @box.overlaps(area) and @is_for(border, neighbor)
}

pub type Keeps { pub readonly lines: List<Keep>, lines_by_border: Map<Size, List<Size>> }

pub fn Keeps.new(lines: [Keep]) -> Keeps {
  var lines_by_border = Map<Size, List<Size>>()
  for index, line in lines {
    for border in line.borders { lines_by_border.get_or_insert(border, []).push(index) }
  }

  Keeps { lines, lines_by_border }
}

// Returns the positions of the lines that name a border, in order.
pub fn Keeps.naming(self, border: Size) -> [Size] { @lines_by_border.get(border) else return [] }

// Whether a gap is kept between two borders, in a box that overlaps the area.
pub fn Keeps.has_gap_in(self, border: Size, area: Bounds, neighbor: Size) -> Bool {
  @naming(border).any(index => @lines[index].has_gap_in(border, area, neighbor))
}
