// Where each scene's ball or arm is on the stage, at a distance from key pose A.
import math { pi }
import ./chart { travel }
import ./shots { Scene }

pub data Point { x: F64, y: F64 }

// A moving part is drawn at the origin, and then turned and put in place. Its path is traced by the
// point that's `reach` from the origin: an arm's tip, or a ball's center.
data Pose { x: F64, y: F64, degrees: F64, reach: F64 = 0.0 }

fn pose(scene: Scene, distance: Int) -> Pose {
  part = F64(distance) / F64(travel)
  match scene {
    :temari => Pose { x: 110.0 + 500.0 * part, y: 222.0, degrees: 360.0 * part }
    :balloon => balloon_pose(117.0 * part - 58.5)
    :drum => Pose { x: 340.0, y: 178.0, degrees: 120.0 * part - 100.0, reach: 146.0 }
    :cat => Pose { x: 372.0, y: 198.0, degrees: 95.0 * part - 78.0, reach: 146.0 }
  }
}

// The balloon follows a circle. On a parabola, even ticks wouldn't give it an even speed.
fn balloon_pose(degrees: F64) -> Pose {
  angle = degrees * pi / 180.0
  Pose { x: 360.0 + 293.0 * angle.sin(), y: 355.0 - 293.0 * angle.cos(), degrees }
}

// The SVG transform that puts the moving part in place.
pub fn placement(scene: Scene, distance: Int) -> Text {
  at = pose(scene, distance)
  "translate({at.x.to_fixed(1)} {at.y.to_fixed(1)}) rotate({at.degrees.to_fixed(1)})"
}

fn point_on(scene: Scene, distance: Int) -> Point {
  at = pose(scene, distance)
  angle = at.degrees * pi / 180.0
  Point { x: at.x + at.reach * angle.cos(), y: at.y + at.reach * angle.sin() }
}

// A point that's `offset` from the path, at right angles to it. Positive is above or outside.
pub fn beside(scene: Scene, distance: Int, offset: F64) -> Point {
  (here, ahead) = (point_on(scene, distance), point_on(scene, distance + 1))
  (dx, dy) = (ahead.x - here.x, ahead.y - here.y)
  scale = offset / (dx * dx + dy * dy).sqrt()
  Point { x: here.x + dy * scale, y: here.y - dx * scale }
}

// The whole path, as the points of a polyline.
pub fn outline(scene: Scene) -> Text {
  points = List.filled_by(41, i => point_on(scene, i * travel / 40))
  points.map(point => "{point.x.to_fixed(1)},{point.y.to_fixed(1)}").join(" ")
}

expect placement(:temari, 450) == "translate(335.0 222.0) rotate(162.0)"
expect placement(:balloon, 500) == "translate(360.0 62.0) rotate(0.0)"
expect placement(:drum, 250) == "translate(340.0 178.0) rotate(-70.0)"
expect placement(:cat, 1000) == "translate(372.0 198.0) rotate(17.0)"
expect beside(:temari, 0, 10.0) == Point { x: 110.0, y: 212.0 }

test "in every scene, even ticks are evenly spaced on the stage" (scene: Scene) {
  steps = List.filled_by(10, i => {
    (from, to) = (point_on(scene, i * 100), point_on(scene, i * 100 + 100))
    (to.x - from.x).hypot(to.y - from.y)
  })

  expect steps.all(step => (step - steps[0]).abs() < 0.01)
}
