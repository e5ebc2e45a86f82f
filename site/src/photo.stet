// Saves what's on the canvas as a picture.
import browser
import ./picture/camera

pub action save_picture(name: Text) {
  skip if running

  canvas = document.element("canvas")
  pen = canvas.get_context("2d") else return

  // The canvas is clear round the pan, so it's given a background, which the next frame wipes.
  pen.global_composite_operation = :destination_over
  pen.fill_style = "#241218"
  pen.fill_rect(0, 0, camera.width, camera.height + 1.0)
  pen.global_composite_operation = :source_over
  if await canvas.blob("image/png") is some(png) {
    Files.download(File([png], "{name}.png", type: "image/png"))
  }
}
