// One line, arc or label as the plotter sees it: a pen, and the cells that are left after clipping.
import ./geometry { Cell, Segment, Window }
import ./paper { Color }

pub type Stroke { pub readonly pen: Color, pub readonly cells: Frozen<Set<Cell>> }

pub fn Stroke.new(pen: Color, segments: [Segment], window: Window) -> Stroke {
  Stroke { pen, cells: Frozen.of(geometry.clip(segments, window)) }
}
