// A top as a rigid body: where it is, how it's moving, and what a push does to it.
import extra/space { Quat }
import ./dish { Vector, up }
import ./top { Top }

pub const gravity = 9810.0

// The position and the velocity are the balance point's, and the angular momentum is about it.
pub data Body { position: Vector, velocity: Vector, turn: Quat<F64>, momentum: Vector }

// The direction from the tip to the head.
pub fn Body.axis(self) -> Vector { @turn.rotate(up) }

// The angular velocity that this much angular momentum gives a top.
pub fn rotation_from(top: Top, axis: Vector, momentum: Vector) -> Vector {
  along = axis * momentum.dot(axis)
  along / top.spin_inertia + (momentum - along) / top.tumble_inertia
}

pub fn Body.rotation(self, top: Top) -> Vector { rotation_from(top, @axis(), @momentum) }

pub fn Body.velocity_at(self, top: Top, point: Vector) -> Vector {
  @velocity + @rotation(top).cross(point - @position)
}

// How an impulse at a point would change the velocity of that same point.
pub fn Body.response(self, top: Top, point: Vector, impulse: Vector) -> Vector {
  arm = point - @position
  impulse / top.mass + rotation_from(top, @axis(), arm.cross(impulse)).cross(arm)
}

pub fn Body.push(edit self, top: Top, point: Vector, impulse: Vector) {
  @velocity += impulse / top.mass
  @momentum += (point - @position).cross(impulse)
}

// Moves the body as if nothing touched it. For a turned shape that has an exact answer, however
// fast it spins: the axis swings round the angular momentum, while the top twists round the axis.
pub fn Body.coast(edit self, top: Top, seconds: F64) {
  twist_rate = @momentum.dot(@axis()) * (1.0 / top.spin_inertia - 1.0 / top.tumble_inertia)
  swing = Quat.from_rotation_vector(@momentum * (seconds / top.tumble_inertia))
  twist = Quat.from_rotation_vector(up * (seconds * twist_rate))
  @turn = swing.times(@turn).times(twist).normalize() else panic("a rotation can't vanish")
  @position += @velocity * seconds
}

pub fn Body.kinetic_energy(self, top: Top) -> F64 {
  (top.mass * @velocity.length_squared() + @momentum.dot(@rotation(top))) / 2.0
}
