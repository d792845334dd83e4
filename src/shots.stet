// What the camera sees in each frame, and which caption is up.
import ./camera { View, ease }
import ./film { Film, length }
import ./layout { Place }

// `scene` and `page` are positions, in the film and in that scene's readings.
pub data Caption { scene: Size, page: Size, opacity: F64 }

// `scene` is the latest to have begun. The objects of later ones are still beyond the view.
pub data Shot { scene: Size, view: View, caption: Caption }

// The share of a move in which one caption fades out, and the share in which the next fades in.
const fade = 0.25

spec fn shots_made() -> Int { approach_shot.calls.size + reading_shot.calls.size }

spec fn shots_of_page(scene: Size, page: Size) -> Int { reading_shot(_, scene, page, _).calls.size }

// Passes on every frame's shot, in order.
pub fn each_shot<E>(film: Film, handle: fn(Shot) fails E) {
  claim if succeeds { shots_made() == film.scenes.sum(length) }
  claim if succeeds {
    every s, scene in film.scenes {
      every p, reading in scene.readings { shots_of_page(s, p) >= reading.frames }
    }
  }

  for index, scene in film.scenes {
    invariant shots_made() == film.scenes[..index].sum(length)
    invariant every s in 0..index {
      every p, reading in film.scenes[s].readings { shots_of_page(s, p) >= reading.frames }
    }

    spec earlier = film.scenes[..index].sum(length)
    for frame in 0..scene.approach_frames {
      invariant shots_made() == earlier + frame

      handle(approach_shot(film, index, F64(frame) / F64(scene.approach_frames)))
    }

    reading_frames = F64(scene.reading_frames())
    var elapsed = 0
    for page, reading in scene.readings {
      invariant elapsed == scene.readings[..page].sum(each => each.frames)
      invariant shots_made() == earlier + scene.approach_frames + elapsed
      invariant every p in 0..page { shots_of_page(index, p) >= scene.readings[p].frames }

      for frame in 0..reading.frames {
        invariant elapsed == scene.readings[..page].sum(each => each.frames) + frame
        invariant shots_made() == earlier + scene.approach_frames + elapsed
        invariant shots_of_page(index, page) >= frame

        handle(reading_shot(film, index, page, F64(elapsed) / reading_frames))
        elapsed += 1
      }
    }
  }
}

fn approach_shot(film: Film, scene: Size, progress: F64) -> Shot {
  previous = film.scenes[scene - 1]
  arrival = film.scenes[scene].stop.arrival
  view = previous.stop.departure.toward(arrival, ease(progress))
  caption = if progress < 0.5 {
    page = previous.readings.size - 1
    Caption { scene: scene - 1, page, opacity: 1.0 - ease(progress, 0.0, fade) }
  } else {
    // Across a wide gap, the object can still be far away when the move is nearly over.
    nearness = ease(view.width / arrival.width, 0.5, 1.0)
    Caption { scene, page: 0, opacity: min(ease(progress, 1.0 - fade, 1.0), nearness) }
  }

  Shot { scene, view, caption }
}

fn reading_shot(film: Film, scene: Size, page: Size, progress: F64) -> Shot {
  claim result.scene == scene and result.caption == Caption { scene, page, opacity: 1.0 }

  // This holds because of the check below, and keeps a later edit from dropping that.
  claim is_wholly_visible(film.scenes[scene].stop.place, result.view)

  stop = film.scenes[scene].stop
  view = stop.arrival.toward(stop.departure, progress)
  if not is_wholly_visible(stop.place, view) { panic("a stop shows all of its object") }
  Shot { scene, view, caption: Caption { scene, page, opacity: 1.0 } }
}

fn is_wholly_visible(place: Place, view: View) -> Bool {
  top = camera.floor - view.pixels(place.height)
  view.left <= place.left and place.right() <= view.right() and top.round() >= camera.ceiling
}
