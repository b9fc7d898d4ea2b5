// Draws one frame of the world, from the ground up.
import browser
import graphics { Frame }
import shading { Camera2d, black }
import ../world { World }
import ./balloons
import ./dairy
import ./figures { Figure }
import ./flags
import ./ground
import ./light
import ./paint { View }
import ./props
import ./queues
import ./rings
import ./roads
import ./strokes { Stroke }
import ./vans

pub fn draw(canvas: HTMLCanvasElement, world: World, camera: Camera2d, marks: [Stroke]) {
  var frame = Frame(canvas)
  view = View {
    pixel: camera.size.y / F32(frame.height),
    time: F32(world.time),
    sunset: light.sunset(world),
  }

  paving = roads.strokes_of(world)
  lighting = light.render(edit frame, world, paving, camera, view)
  frame.render_to_screen(black, (edit pass) => {
    pass.camera = camera
    pass.fill(pixel => ground.color_at(pixel.position_2d(), view))
    strokes.draw(edit pass, paving + dairy.forecourt(), view)
    rings.draw(edit pass, world.town, view)
    strokes.draw(edit pass, queues.ribbons(world), view)
    figures.draw(edit pass, standing_figures(world), view)
    figures.draw(edit pass, balloons.figures_of(world), view)
    light.shine(edit pass, lighting, world)
    strokes.draw(edit pass, marks, view)
  })
}

fn standing_figures(world: World) -> List<Figure> {
  props.figures_of(world)
    + queues.figures_of(world)
    + flags.figures_of(world)
    + vans.figures_of(world)
    + [dairy.figure]
}
