// The geometry of the dome, as it's seen from the floor. Its courses of stone are ellipses that
// widen from the oculus down to the cornice.
import math { tau }

// The part of the drawing that's always in sight. The masonry goes on beyond it to fill the window.
pub const width = 640.0
pub const height = 330.0

pub data Point { x: F64, y: F64 }
pub data Course { center: Point, radius_x: F64, radius_y: F64 }

// `depth` is 0 at the oculus and 1 at the cornice.
pub fn course(depth: F64) -> Course {
  radius = 66.0 + 760.0 * depth
  center = Point { x: width / 2.0, y: 50.0 - 30.0 * depth }
  Course { center, radius_x: radius, radius_y: radius * (0.56 - 0.14 * depth) }
}

// `bearing` is in whole turns, from the far side of the dome round toward the right.
pub fn Course.at(self, bearing: F64) -> Point {
  angle = bearing * tau
  Point { x: @center.x + @radius_x * angle.sin(), y: @center.y + @radius_y * angle.cos() }
}

pub fn Point.text(self) -> Text { "{@x.to_fixed(1)} {@y.to_fixed(1)}" }

const coffers_around = 28
const coffer_rows: List<F64> = [0.07, 0.17, 0.3, 0.47, 0.68, 0.94]

// One path for all of the coffers. `inset` shrinks each toward its middle, as a share of its size.
pub fn coffers(inset: F64) -> Text {
  var path = ""
  for row in 1..coffer_rows.size {
    margin = (coffer_rows[row] - coffer_rows[row - 1]) * inset

    // From below, more is seen of a coffer's upper step than of its lower one.
    upper = course(coffer_rows[row - 1] + margin * 1.25)
    lower = course(coffer_rows[row] - margin * 0.75)
    for column in 0..coffers_around {
      left = (F64(column) + 0.5 + inset) / F64(coffers_around)
      right = (F64(column) + 1.5 - inset) / F64(coffers_around)
      corners = [upper.at(left), upper.at(right), lower.at(right), lower.at(left)]
      path.add("M{corners.map(corner => corner.text()).join("L")}Z")
    }
  }

  path
}

// Where an echo floats. It climbs toward the oculus as it fades, swinging from side to side. A turn
// abandons at most two letters, so each height has a place for a first and for a second.
pub fn echo_place(turns_left: Int, is_second: Bool) -> Point {
  (across, y) = echo_path[turns_left - 1]
  Point { x: width / 2.0 + if is_second { across } else { -across }, y }
}

const echo_path: List<(F64, F64)> = [
  (44.0, 122.0),
  (-122.0, 142.0),
  (-62.0, 204.0),
  (204.0, 172.0),
  (146.0, 232.0),
  (-276.0, 208.0),
  (-222.0, 274.0),
  (84.0, 288.0),
]
