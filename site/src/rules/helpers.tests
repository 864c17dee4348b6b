import ./body { Body }
import ./dish { up }
import ./top { Top }

// The height, in millimeters, that all of the top's energy would lift it to. A body's
// velocity is the one for the middle of its next tick, so this takes back half a tick of gravity.
pub fn energy_height(body: Body, top: Top) -> F64 {
  now = Body { ..body, velocity: body.velocity + up * (9810.0 / 4000.0 / 2.0) }
  now.position.z + now.kinetic_energy(top) / (top.mass * 9810.0)
}
