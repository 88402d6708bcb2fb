// Where the page's words and buttons lie over the reef, as they're laid out now.
import page { Rect }
import shading { vec2 }
import ../lens { Clearing }

table Cover | selector: Str {
  heading   | ".masthead"
  buttons   | ".toolbar"
  journal   | ".journal"
  card      | ".fish-card"
}

// It's none while it's hidden.
fn Cover.box(self) -> Rect? {
  box = try page.rect(@selector)
  if box.height > 0.0 { box } else { none }
}

// In a narrow window the card takes its place, and a dialog may cover it in any.
pub fn is_journal_in_view() -> Bool {
  Cover.journal.box() is not none and not page.exists("dialog")
}

pub fn has_card() -> Bool { page.exists(Cover.card.selector) }

pub fn is_clear(box: Rect) -> Bool {
  not Cover.all.any(cover => page.rect(cover.selector) is some(other) and other.overlaps(box))
}

// style.css has the card at the right of a wide window, and across the bottom of a narrow one,
// where it begins at the left edge. Larger text can widen one at the right to over half of the
// window, so the line between the two is drawn at a quarter.
fn is_at_the_side(card: Rect, window_width: F64) -> Bool { card.x > window_width / 4.0 }

// The heading, the buttons and the journal each take a whole strip of the window, at its top or its
// bottom, so that the camera doesn't stir as their words change. The card may take one at its
// right.
pub fn clearing() -> Clearing {
  (width, height) = (F64(max(Window.size().0, 1)), F64(max(Window.size().1, 1)))
  var top = 0.0, right = width, bottom = height
  for cover in Cover.all {
    box = cover.box() else continue
    if cover == :card and is_at_the_side(box, width) {
      right = box.x
    } else if cover != :card and box.y + box.height / 2.0 < height / 2.0 {
      top = max(top, box.y + box.height)
    } else {
      bottom = min(bottom, box.y)
    }
  }

  Clearing {
    top_left: vec2(0, F32(top / height)),
    bottom_right: vec2(F32(right / width), F32(bottom / height)),
  }
}
