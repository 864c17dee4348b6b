import math { tau }
import test_tabs { css, wait }
import vectors { vec3 }
import extra/space { Quat }
import ./helpers { is_wood_at, open_workshop }
import ./rules/classics
import ./rules/launch { Launch }
import ./rules/profile { Profile }

const tall = "3b-6-10-15-21b-22b-15-7-3-2-2-2-2-2-2-2-2-2-3-4"

// The picture is 800 by 540, and its top 8% fades on a phone.
fn expect_all_in_view(shape: Profile, turn: (i8, i8)) {
  top = Top(shape)
  turned = Quat.from_rotation_vector(vec3(F64(turn.0), F64(turn.1), 0.0) / 40.0)
  body = Body { ..Launch {}.held(top), turn: turned }
  camera = close_up(top, body)
  expect camera.scale > 5.0
  for ring in top.outline.rings {
    for step in 0..12 {
      angle = F64(step) * tau / 12.0
      spot = vec3(ring.radius * angle.cos(), ring.radius * angle.sin(), ring.height - top.balance)
      pixel = camera.project(body.position + turned.rotate(spot))
      expect 0.0 < pixel.x < 800.0 and 44.0 < pixel.y < 496.0
    }
  }
}

test "close up, any top is all in the picture, however it's turned" (
  shape: Profile,
  turn: (i8, i8),
) {
  expect_all_in_view(shape, turn)
}

test "close up, the tallest tops are all in the picture, wherever their weight is" {
  for code in [
    tall,
    "28b" + "-1".repeat(18) + "-28",
    "1-".repeat(19) + "28b",
    "28" + "-28".repeat(19),
  ] {
    for tilt in -127..=127 by 10 { expect_all_in_view(profile.of(code), (i8(tilt), 0)) }
  }
}

test "a top that fits is seen from its balance point, at the full size" {
  top = Top(classics.sleeper.profile)
  body = Launch {}.held(top)
  expect close_up(top, body).target == body.position and close_up(top, body).scale == 6.5
}

test "the Close view shows a tall top's head as it sleeps, on a phone and on a desk"
    with test_tabs {
  set_time_limit(480s)
  tab = open_workshop("/?top={tall}&pull=80&lean=5")
  tab.resize(each(390, 1280), 900)
  for button in ["Close", "Pull the string"] { tab.click(button) }
  wait(8s)
  expect tab.texts(css(".caption h2")) == ["Asleep"]

  // Down the middle of the picture, the top's wood and brass begin and end well inside it.
  on_top = List.filled_by(54, i => i * 10 + 5).filter(y => is_wood_at(tab, 400.0, F64(y)))
  (head, tip) = (on_top.first() else 0, on_top.last() else 540)
  expect 50 < head < 100 and 400 < tip < 490
}
