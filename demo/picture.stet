// Draws some frames and their boxes as SVG, two to a line.
import markup
import sketchlayout { Rect }

pub data Panel { title: Text, frame: Rect, boxes: List<Rect> }

const margin = 40

pub fn svg(panels: [Panel]) -> Html {
  var groups = List<Html>(), width = 0, top = margin
  for line in panels.chunks(2) {
    var left = margin, height = 0
    for panel in line {
      groups.push(draw(panel, left, top))
      left += panel.frame.width + margin
      height = max(height, panel.frame.height)
    }

    width = max(width, left)
    top += height + margin
  }

  """
    <svg xmlns="http://www.w3.org/2000/svg" width="{width}" height="{top}">{groups}</svg>
    """
}

fn draw(panel: Panel, left: Int, top: Int) -> Html {
  var boxes = List<Html>()
  for box in panel.boxes {
    boxes.push("""
      <rect x="{box.x}" y="{box.y}" width="{box.width}" height="{box.height}"/>
      """)
  }

  """
    <g transform="translate({left} {top})">
      <text y="-10" font-family="sans-serif" font-size="15">{panel.title}</text>
      <rect width="{panel.frame.width}" height="{panel.frame.height}" fill="#f4f1ea" stroke="#bbb"/>
      <g fill="#2f6fb0" fill-opacity="0.22" stroke="#1d4a78">{boxes}</g>
    </g>
    """
}
