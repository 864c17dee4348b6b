// The line that a top's contact point leaves on the dish.
import ./dish { Vector }

// A point closer than this to the last would add nothing that could be seen.
const least_step = 0.2

// A stroke is ink from the tip, or a scuff from the side. It ends when the top hops.
pub type Kind = ink | scuff
pub data Stroke { kind: Kind, points: List<Vector> }

pub type Trail { pub readonly strokes: List<Stroke> = [], is_down: Bool = false }

pub fn Trail.new() -> Trail { Trail {} }

pub fn Trail.lift(edit self) { @is_down = false }

pub fn Trail.draw_to(edit self, point: Vector, kind: Kind) {
  if not @is_down or @strokes.last()?.kind != kind {
    @strokes.push(Stroke { kind, points: [point] })
    @is_down = true
    return
  }

  edit points = @strokes[@strokes.size - 1].points
  if (point - points[points.size - 1]).length() >= least_step { points.push(point) }
}
