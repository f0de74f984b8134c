// A picture of the plant on the bench, to keep or to send to a friend.
import browser
import ./paint_plant { Sprites }
import ./paint_scene { paint_scene }
import ./pen { color_of, scratch_pen }
import ./scene { Scene }

const width = 1200.0
const height = 1500.0
const caption_height = 130.0

pub action save_photo(scene: Scene) {
  skip if running

  var still = copy scene, sprites = Sprites(640.0)
  still.settle()
  pen = scratch_pen(width, height)
  pen.save()
  paint_scene(pen, edit sprites, still, width, height - caption_height)
  pen.restore()
  pen.fill_style = color_of(:white)
  pen.text_align = :center
  pen.font = "italic 600 52px Georgia, serif"
  pen.fill_text("{still.specimen.name()}, on day {still.day}", width / 2.0, height - 76.0)
  pen.font = "26px Georgia, serif"
  pen.fill_text("Keeping the White Streak", width / 2.0, height - 34.0)
  picture = await pen.canvas.blob("image/png") else return
  Files.download(File([picture], "{still.specimen.name()}.png", type: "image/png"))
}
