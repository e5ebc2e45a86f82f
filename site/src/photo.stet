// Saves what's on the canvas as a picture.
import browser

pub action save_picture(name: Text) {
  skip if running

  canvas = document.element("canvas")
  pen = canvas.get_context("2d") else return

  // The canvas is clear round the pan, so it's given a background, which the next frame wipes.
  // That's measured in pixels, whatever scale the last frame left the pen at.
  pen.save()
  pen.reset_transform()
  pen.global_composite_operation = :destination_over
  pen.fill_style = "#241218"
  pen.fill_rect(0, 0, canvas.width, canvas.height)
  pen.restore()
  if await canvas.blob("image/png") is some(png) {
    Files.download(File([png], "{name}.png", type: "image/png"))
  }
}
