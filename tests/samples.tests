// Sketches that several tests use.
import random
import sketchlayout { Rect }

pub const page = Rect(0, 0, 400, 300)

// A header with a logo and three buttons, a sidebar, and six cards with a picture and a caption.
pub fn dashboard() -> List<Rect> {
  var boxes: List<Rect> = [Rect(0, 0, 400, 48), Rect(12, 12, 60, 24), Rect(0, 60, 76, 240)]
  for x in [300, 332, 364] { boxes.push(Rect(x, 12, 24, 24)) }
  for at in 0..6 {
    (x, y) = (88 + 108 * (at % 3), 60 + 126 * (at / 3))
    boxes.extend([Rect(x, y, 96, 114), Rect(x + 8, y + 8, 80, 72), Rect(x + 8, y + 88, 50, 18)])
  }

  boxes
}

// Moves each edge by up to `noise`.
pub fn jittered(boxes: [Rect], noise: Int, seed: u64) -> List<Rect> {
  var rng = random.new(seed)
  boxes.map(box => {
    off = List.filled_by(4, _ => rng.below(2 * noise + 1) - noise)
    Rect(box.x + off[0], box.y + off[1], box.width - off[0] + off[2], box.height - off[1] + off[3])
  })
}
