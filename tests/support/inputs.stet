// What the tests have in common with the scripts in test/, which can't import a .tests file.
import random
import sketchlayout { Hint, Layout, Rect, infer_with_hints }

pub const page = Rect(0, 0, 400, 300)

// All that's passed to `infer_with_hints`.
pub data Sample { drawn: List<Rect>, frame: Rect = page, tolerance: Int, hints: List<Hint> = [] }

pub fn Sample.layout(self) -> Layout { infer_with_hints(@drawn, @frame, @tolerance, @hints) }

pub fn Sample.time_to_infer(self) -> Duration {
  started = Clock.monotonic()
  inferred = @layout()
  if inferred.node_of_box.size != @drawn.size { panic("a box was lost") }
  Clock.monotonic() - started
}

// Moves each edge by up to `noise`.
pub fn jittered(boxes: [Rect], noise: Int, seed: u64 = 1) -> List<Rect> {
  var rng = random.new(seed)
  boxes.map(box => {
    off = List.filled_by(4, _ => rng.below(2 * noise + 1) - noise)
    Rect(box.x + off[0], box.y + off[1], box.width - off[0] + off[2], box.height - off[1] + off[3])
  })
}
