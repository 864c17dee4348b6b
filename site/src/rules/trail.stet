// The marks that a top leaves on the dish: a line from its tip, and scuffs from its side.
import ./dish { Vector }

// A shorter step adds nothing that could be seen. A longer one means that the contact has jumped to
// another part of the top, which never touched the dish in between.
const least_step = 0.2
const longest_step = 5.0

pub type Trail {
  pub readonly strokes: List<List<Vector>> = [],
  pub readonly scuffs: List<Vector> = [],

  // The corners of a box that holds every mark, and the middle of the dish.
  pub readonly low: Vector = Vector.zero(),
  pub readonly high: Vector = Vector.zero(),
  is_down: Bool = false,
}

pub fn Trail.new() -> Trail { Trail {} }

// Ends the stroke, as when the top hops.
pub fn Trail.lift(edit self) { @is_down = false }

pub fn Trail.draw_to(edit self, point: Vector) {
  step = @step_to(point)
  if step > longest_step {
    @strokes.push([point])
  } else if step >= least_step {
    @strokes[@strokes.size - 1].push(point)
  }

  @is_down = true
  @take_in(point)
}

pub fn Trail.scuff(edit self, point: Vector) {
  @lift()
  @scuffs.push(point)
  @take_in(point)
}

fn Trail.take_in(edit self, point: Vector) { (@low, @high) = (@low.min(point), @high.max(point)) }

fn Trail.step_to(self, point: Vector) -> F64 {
  if @is_down and @strokes.last()?.last() is some(last) { return (point - last).length() }
  F64.infinity()
}
