// Where the page's words and buttons lie over the reef, as they're laid out now.
import page { Rect }
import shading { vec2 }
import ../lens { Clearing }

fn box_of(selector: Str) -> Rect? {
  box = try page.rect(selector)
  if box.height > 0.0 { box } else { none }
}

// In a narrow window the card takes its place, and a dialog may cover it in any.
pub fn is_journal_in_view() -> Bool { box_of(".journal") is not none and not page.exists("dialog") }

pub fn has_card() -> Bool { page.exists(".fish-card") }

// The heading, the buttons and the journal each take a whole strip of the window, at its top or its
// bottom, so that the camera doesn't stir as their words change. The card may take one at its
// right.
pub fn clearing() -> Clearing {
  (width, height) = (F64(max(Window.size().0, 1)), F64(max(Window.size().1, 1)))
  var top = 0.0, right = width, bottom = height
  for box in [".masthead", ".toolbar", ".journal"].filter_map(selector => box_of(selector)) {
    if box.y + box.height / 2.0 < height / 2.0 {
      top = max(top, box.y + box.height)
    } else {
      bottom = min(bottom, box.y)
    }
  }

  if box_of(".fish-card") is some(card) {
    if card.x > width / 4.0 { right = card.x } else { bottom = min(bottom, card.y) }
  }

  Clearing {
    top_left: vec2(0, F32(top / height)),
    bottom_right: vec2(F32(right / width), F32(bottom / height)),
  }
}
