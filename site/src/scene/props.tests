import test_tabs { BrowserTab, css, open_tab }
import ../helpers
import ../rules/geometry { Block }
import ../rules/jobs { Job }
import ./camera

with test_tabs

// The box round each shape of a drawing, in the site's centimeters.
fn drawn_shapes(tab: BrowserTab, selector: Str) -> List<Block> {
  picture = tab.bounding_box(css(".stage svg"))
  tab.bounding_boxes(css("{selector} > *")).map(box => {
    (x, y) = (box.x - picture.x, box.y - picture.y)
    top_left = camera.site_point(x, y, picture.width, 1.0)
    bottom_right = camera.site_point(x + box.width, y + box.height, picture.width, 1.0)
    Block { left: top_left.x, right: bottom_right.x, bottom: bottom_right.y, top: top_left.y }
  })
}

// The drawings have rounded corners and outlines, so they're allowed 7 cm.
test "each side of a prop's solid parts is where something is drawn" {
  tab = open_tab("/")
  helpers.choose_job(tab, 6)
  props = Job.detour.site().props
  selectors = [".truck", ".sign", ".barrow", ".lamp", ".post"]
  expect props.size == selectors.size
  for i, prop in props {
    shapes = drawn_shapes(tab, selectors[i])
    for block in prop.blocks() {
      expect shapes.any(shape => shape.left.is_near(block.left, 7.0))
      expect shapes.any(shape => shape.right.is_near(block.right, 7.0))
      expect shapes.any(shape => shape.top.is_near(block.top, 7.0))
      expect block.bottom == 0.0 or shapes.any(shape => shape.bottom.is_near(block.bottom, 7.0))
    }

    // Nothing is drawn above what's solid.
    expect shapes.all(shape => prop.blocks().any(block => shape.top <= block.top + 7.0))
  }
}
