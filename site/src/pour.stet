// Pours the words from one container into another. The old one is lifted and tipped, the new one
// rises below it, and the words stream across before the new one fills the picture.
import ./geometry { Point, on_curve, picture_center }
import ./picture { Picture, Pose, Sprite }
import ./scene { Frame, Scene, Stream, Vessel, between, eased, mix, phase, poses_by_word }
import ./silhouette { Silhouette }

// The heaviest words cross one after another, slowly, level and large, so the eye can follow them.
pub const followed_words = 5

// Times are shares of the whole pour.
const first_departure = 0.14
const last_arrival = 0.86
const slow_flight = 0.28
const quick_flight = 0.2

const lifted = Frame { center: Point { x: 705.0, y: 225.0 }, scale: 0.44, angle: -0.4 }
const tipped = Frame { ..lifted, angle: -0.75 }
const put_away = Frame { ..tipped, center: Point { x: 940.0, y: 60.0 }, scale: 0.0 }
const waiting = Frame { center: Point { x: 120.0, y: 720.0 }, scale: 0.0 }
const catching = Frame { center: Point { x: 320.0, y: 560.0 }, scale: 0.52 }

// The way from the lip of the old container to the mouth of the new one, at one moment.
data Route { lip: Point, mouth: Point }

pub fn pour(from: Picture, to: Picture, progress: F64) -> Scene {
  (source, target) = (source_frame(progress), target_frame(progress))
  route = Route {
    lip: source.locate(farthest(from.silhouette, Point { x: -1.0, y: -0.5 })),
    mouth: target.locate(farthest(to.silhouette, Point { x: -0.3, y: -1.0 })),
  }

  (starts, ends) = (poses_by_word(from.sprites), poses_by_word(to.sprites))
  crossing = List.filled_by(to.sprites.size, rank => {
    sprite = to.sprites[rank]
    start = starts.get(sprite.word) else Pose { ..sprite.pose, opacity: 0.0 }
    flown = flight_progress(rank, sprite, progress)
    fly(sprite, rank, source.hold(start), target.hold(sprite.pose), route, flown)
  })

  left_behind = from.sprites
    .filter(sprite => not ends.has(sprite.word))
    .map(sprite => sprite.posed(source.hold(sprite.pose)))
  Scene {
    vessels: [
      Vessel { silhouette: from.silhouette, frame: source },
      Vessel { silhouette: to.silhouette, frame: target },
    ],
    sprites: crossing + left_behind,
    stream: stream_at(route, progress),
  }
}

fn source_frame(progress: F64) -> Frame {
  Frame {}
    .toward(lifted, eased(progress, 0.0, 0.16))
    .toward(tipped, eased(progress, 0.16, 0.7))
    .toward(put_away, eased(progress, 0.8, 0.92))
}

fn target_frame(progress: F64) -> Frame {
  waiting.toward(catching, eased(progress, 0.04, 0.18)).toward(Frame {}, eased(progress, 0.84, 1.0))
}

// A point just inside the part of the silhouette that reaches furthest in a direction.
fn farthest(silhouette: Silhouette, heading: Point) -> Point {
  points = silhouette.strokes.filter(stroke => stroke.is_closed).flat_map(stroke => stroke.points)
  tip = points.max_by(point => point.dot(heading).ordered_bits()) else return picture_center
  tip - heading * 14.0
}

// The small words leave in the order that fills the new container from the bottom up.
fn flight_progress(rank: Int, sprite: Sprite, progress: F64) -> F64 {
  (duration, turn) = if rank < followed_words {
    (slow_flight, F64(rank) / F64(followed_words - 1))
  } else {
    (quick_flight, 0.88 * phase(sprite.pose.position.y, 730.0, 60.0) + 0.06 * (1.0 + wobble(rank)))
  }

  departure = mix(first_departure, last_arrival - duration, turn)
  phase(progress, departure, departure + duration)
}

// A number from -1 to 1 that differs from one rank to the next.
fn wobble(rank: Int) -> F64 { (F64(rank) * 2.4).sin() }

fn fly(sprite: Sprite, rank: Int, start: Pose, end: Pose, route: Route, flown: F64) -> Sprite {
  if flown == 0.0 { return sprite.posed(start) }
  if flown == 1.0 { return sprite.posed(end) }
  aloft = eased(flown, 0.0, 0.25) - eased(flown, 0.7, 1.0)
  position = route.carry(start.position, end.position, mix(flown, eased(flown, 0.0, 1.0), 0.5))
  in_stream = if rank < followed_words {
    Pose { position, size: max(min(sprite.pose.size * 0.7, 90.0), end.size), angle: 0.0 }
  } else {
    Pose {
      position: position + Point { x: wobble(rank), y: wobble(rank * 7) } * 16.0,
      size: min(end.size, 16.0),
      angle: -0.7 + 0.4 * wobble(rank * 3),
    }
  }

  pose = between(Pose { ..between(start, end, flown), position }, in_stream, aloft)
  Sprite { ..sprite.posed(pose), lift: aloft, is_marked: rank < followed_words }
}

// A word slides to the lip, falls to the mouth, and sinks to its place.
fn Route.carry(self, start: Point, end: Point, share: F64) -> Point {
  if share < 0.35 {
    on_curve(
      start,
      start.toward(@lip, 0.3),
      @lip + Point { x: 55.0 },
      @lip,
      phase(share, 0.0, 0.35),
    )
  } else if share < 0.7 {
    @fall(phase(share, 0.35, 0.7))
  } else {
    on_curve(
      @mouth,
      @mouth + Point { y: 60.0 },
      @mouth.toward(end, 0.8),
      end,
      phase(share, 0.7, 1.0),
    )
  }
}

fn Route.fall(self, share: F64) -> Point {
  on_curve(
    @lip,
    @lip.toward(Point { x: @mouth.x, y: @lip.y }, 0.55),
    @mouth - Point { y: 80.0 },
    @mouth,
    share,
  )
}

fn stream_at(route: Route, progress: F64) -> Stream? {
  (head, tail) = (phase(progress, 0.19, 0.26), phase(progress, 0.74, 0.81))
  if head <= tail { return none }
  points = List.filled_by(21, i => route.fall(mix(tail, head, F64(i) / 20.0)))
  Stream { points, width: 24.0 * (head - tail) }
}
