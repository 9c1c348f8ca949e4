// Hands out finished pictures and their credits.
import browser
import widgets/toasts
import ../raster { Raster }
import ../sheet { Cell, Sheet }
import ./bench
import ./document as shared
import ./files

// A single variant is for showing to people, so it's enlarged.
const variant_scale = 8

pub fn download_sheet(all: Sheet, scale: Int) {
  download_png("{shared.current.title} {scale}x.png", all.image(scale))
}

pub fn download_variant() {
  image = Cell(shared.current, bench.variant).image(variant_scale)
  download_png("{shared.current.title}, {shared.current.variant_name(bench.variant)}.png", image)
}

action download_png(name: Text, image: Raster?) {
  queue if running

  Raster { width, height, rgba } = image else return toasts.show(
    "That picture would be over {raster.max_side} px on a side.",
    kind: :error,
  )

  canvas = OffscreenCanvas(width, height)
  pen = canvas.get_context("2d") else panic("a new canvas has a 2D context")
  pen.put_image_data(ImageData(Uint8ClampedArray(rgba), width), 0, 0)
  png = await canvas.convert_to_blob(type: "image/png")
  Files.download(File([png], name, type: "image/png"))
}

pub fn download_credits(all: Sheet) {
  title = shared.current.title
  files.download_text("{title} credits.txt", "text/plain", all.credits_text(title))
}

pub action copy_credits() {
  skip if running

  line = Cell(shared.current, bench.variant).credit_line()
  if await Clipboard.write(line) {
    toasts.show("Copied the credits.", kind: :success)
  } else {
    toasts.show("This browser wouldn't copy them.", kind: :error)
  }
}
