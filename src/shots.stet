// What the camera sees in each frame, and which caption is up.
import ./camera { View, ease }
import ./film { Film }
import ./layout { Place }

// `scene` and `page` are positions, in the film and in that scene's readings.
pub data Caption { scene: Size, page: Size, opacity: F64 }

// `scene` is the latest to have begun. The objects of later ones are still beyond the view.
pub data Shot { scene: Size, view: View, caption: Caption }

// The share of a move in which one caption fades out, and the share in which the next fades in.
const fade = 0.25

// Passes on every frame's shot, in order.
pub fn each_shot<E>(film: Film, handle: fn(Shot) fails E) {
  for index, scene in film.scenes {
    for frame in 0..scene.approach_frames {
      handle(approach_shot(film, index, F64(frame) / F64(scene.approach_frames)))
    }

    reading_frames = F64(scene.reading_frames())
    var elapsed = 0
    for page, reading in scene.readings {
      for _ in 0..reading.frames {
        handle(reading_shot(film, index, page, F64(elapsed) / reading_frames))
        elapsed += 1
      }
    }
  }
}

fn approach_shot(film: Film, scene: Size, progress: F64) -> Shot {
  previous = film.scenes[scene - 1]
  arrival = film.scenes[scene].stop.arrival
  view = previous.stop.departure.toward(arrival, ease(progress))
  caption = if progress < 0.5 {
    page = previous.readings.size - 1
    Caption { scene: scene - 1, page, opacity: 1.0 - ease(progress, 0.0, fade) }
  } else {
    // Across a wide gap, the object can still be far away when the move is nearly over.
    nearness = ease(view.width / arrival.width, 0.5, 1.0)
    Caption { scene, page: 0, opacity: min(ease(progress, 1.0 - fade, 1.0), nearness) }
  }

  Shot { scene, view, caption }
}

fn reading_shot(film: Film, scene: Size, page: Size, progress: F64) -> Shot {
  stop = film.scenes[scene].stop
  view = stop.arrival.toward(stop.departure, progress)
  if not is_wholly_visible(stop.place, view) { panic("a stop shows all of its object") }
  Shot { scene, view, caption: Caption { scene, page, opacity: 1.0 } }
}

fn is_wholly_visible(place: Place, view: View) -> Bool {
  top = camera.floor - view.pixels(place.height)
  view.left <= place.left and place.right() <= view.right() and top.round() >= camera.ceiling
}
