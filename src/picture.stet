// Draws a shot as an SVG frame.
import markup
import ./backdrop
import ./camera { View, floor, screen_height, screen_width }
import ./drawing { Drawing }
import ./film { Film }
import ./lettering
import ./proportion
import ./rows
import ./ruler
import ./shots { Shot }
import ./visibility

pub fn draw(film: Film, shot: Shot) -> Text {
  // Every object and copy is drawn to the scale of one view, which is also the ruler's.
  claim before Drawing.svg(drawing, _) {
    proportion.is_to_scale(drawing.object, drawing.scale, shot.view)
  }

  claim before ruler.draw(view) { identical(view, shot.view) }

  // Copies go behind the objects, whose fill lets them show through.
  row = rows.shown_with(film, shot.caption)
  var objects = List<Html>()
  if row is some(shown) {
    objects.push(rows.draw(film, shown, shot.view, shot.caption.opacity))
  }

  for scene in 0..=shot.scene {
    if is_on_screen(film, scene, shot.view) { objects.push(draw_object(film, scene, shot.view)) }
  }

  frame: Html = """
    <svg xmlns="http://www.w3.org/2000/svg" viewBox="0 0 {screen_width} {screen_height}" width="1920" height="1080" font-family="Helvetica, Arial, sans-serif" text-rendering="geometricPrecision">
    {backdrop.draw(shot.view)}
    {objects}
    {ruler.draw(shot.view)}
    {lettering.draw_caption(film, shot.caption, row?.place, shot.view)}
    {lettering.draw_title(film.title)}
    </svg>

    """
  frame.xml()
}

fn is_on_screen(film: Film, scene: Size, view: View) -> Bool {
  place = film.scenes[scene].stop.place
  place.right() > view.left
    and place.left < view.right()
    and visibility.is_worth_drawing(place, view)
}

fn draw_object(film: Film, scene: Size, view: View) -> Html {
  place = film.scenes[scene].stop.place
  (x, y) = (view.screen_x(place.left), floor - view.pixels(place.height))
  Drawing.of(film, scene, view).svg(:standing(x, y))
}
