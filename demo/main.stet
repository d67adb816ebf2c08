// Tidies a hand-drawn shop page and refits it. It prints the tree and a few of the boxes, or with
// the argument "svg", a picture of them all.
import sketchlayout { Rect }

import ./picture { Panel }

const frame = Rect(0, 0, 480, 320)

const sketch: List<Rect> = [
  // A header, with a logo and three buttons.
  Rect(1, -1, 478, 45),
  Rect(13, 9, 70, 24),
  Rect(379, 11, 25, 23),
  Rect(413, 9, 23, 24),
  Rect(444, 10, 24, 25),
  // A sidebar, with a menu and an avatar that a badge overlaps.
  Rect(-1, 57, 92, 262),
  Rect(11, 68, 69, 15),
  Rect(10, 93, 70, 17),
  Rect(9, 116, 71, 16),
  Rect(29, 278, 30, 30),
  Rect(51, 272, 12, 12),
  // Five cards, the first of which has a picture and a caption.
  Rect(103, 55, 113, 121),
  Rect(227, 57, 116, 119),
  Rect(355, 56, 112, 121),
  Rect(101, 189, 115, 118),
  Rect(229, 187, 113, 122),
  Rect(111, 64, 97, 80),
  Rect(110, 153, 60, 14),
]

fn main() {
  layout = sketchlayout.infer(sketch, frame, 3)
  tidied = layout.tidied()
  wide = layout.refit(720, 400)
  narrow = layout.refit(280, 400)

  if Env.args() is [format] and format == "svg" {
    panels = [
      Panel { title: "As drawn", frame, boxes: sketch },
      Panel { title: "Tidied", frame, boxes: tidied },
      Panel { title: "Wider", frame: Rect(0, 0, 720, 400), boxes: wide },
      Panel { title: "Narrower", frame: Rect(0, 0, 280, 400), boxes: narrow },
    ]

    return Console.print(picture.svg(panels).text())
  }

  Console.print(layout.outline())
  for box in 11..14 {
    Console.print(
      "box {box}: drawn {show(sketch[box])}, tidied {show(tidied[box])}, wider {show(wide[box])}"
    )
  }
}

fn show(rect: Rect) -> Text { "{rect.width}x{rect.height} at {rect.x},{rect.y}" }
