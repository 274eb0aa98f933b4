// Maps the world to a picture.
import vectors { vec2 }
import extra/tui
import ./picture { Picture }
import ./pose { Point, whole }

// How much of the world is in view, from top to bottom. It's one unit to a pixel at 80 by 24.
const view_height = 44.0
const min_view_width = 60.0

// `zoom` is in pixels to a unit, and `origin` is where in the picture the world's (0, 0) is.
pub type Camera { pub readonly zoom: F64, origin: Point }

pub fn zoom_for(picture: Picture) -> F64 {
  min(F64(picture.height) / view_height, F64(picture.width) / min_view_width)
}

// The world's origin is in the middle, unless the camera has to move to keep `subject` in view.
pub fn Camera.new(picture: Picture, subject: Point) -> Camera {
  (width, height) = (F64(picture.width), F64(picture.height))
  zoom = zoom_for(picture)
  slack = width * 0.28
  pan = subject.x * zoom - (subject.x * zoom).clamp(-slack, slack)
  Camera {
    zoom,
    origin: vec2(width / 2.0 - pan, max(height / 2.0, subject.y * zoom)).map(at => at.round()),
  }
}

// Returns the point at the middle of this pixel.
pub fn Camera.point_at(self, x: Int, y: Int) -> Point {
  vec2(F64(x) + 0.5 - @origin.x, @origin.y - F64(y) - 0.5).scale(1.0 / @zoom)
}

pub fn Camera.pixel_at(self, point: Point) -> (Int, Int) {
  (whole(@origin.x + point.x * @zoom), whole(@origin.y - point.y * @zoom))
}

test "a pixel's point is in that pixel" {
  camera =
    Camera.new(Picture.to_fill(tui.Frame.new(each((80, 22), (200, 57), (31, 9)))), vec2(50.0, 25.0))
  expect camera.pixel_at(camera.point_at(12, 5)) == (12, 5)
}

test "the subject stays in the picture, however far it swims or high it jumps" {
  picture = Picture.to_fill(tui.Frame.new(each((80, 22), (200, 57), (31, 9))))
  subject = vec2(each(-90.0, 0.0, 90.0), each(4.0, 35.0))
  (x, y) = Camera.new(picture, subject).pixel_at(subject)
  expect 0 <= x < picture.width and -1 <= y < picture.height
}
