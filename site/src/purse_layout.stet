// How "My purse" is laid out. Like the put-back cards, it can neither grow nor scroll. A length is
// in millimeters of real coin, and a scale is how many pixels a hundred of those are drawn as.
import ./room { Room }

// coins.css and my_purse.css leave this between coins.
const gap = 3

// A count is this wide, and hangs this far below its coin.
pub const count_width = 18
pub const count_height = 11

const largest_scale = 240

// Every coin has a picture so long as they can have a pixel to a millimeter.
const smallest_scale_for_each = 100

// The room that one coin or note takes, and how many of it she has.
pub data Kind { width: Int, height: Int, count: Int }

pub data Layout { is_counted: Bool, scale: Int }

pub fn arrange(kinds: [Kind], room: Room) -> Layout? {
  if largest_fitting(kinds, room, smallest_scale_for_each) is some(scale) {
    return Layout { is_counted: false, scale }
  }

  once = kinds.map(kind => Kind {
    width: max(kind.width, count_width),
    height: kind.height + count_height,
    count: 1,
  })

  Layout { is_counted: true, scale: try largest_fitting(once, room, 1) }
}

fn largest_fitting(kinds: [Kind], room: Room, smallest: Int) -> Int? {
  for scale in reverse smallest..=largest_scale {
    if fits(kinds, room.width * 100 / scale, room.height * 100 / scale) { return scale }
  }

  none
}

// Fills one row after another, as the browser will.
fn fits(kinds: [Kind], width: Int, height: Int) -> Bool {
  var left = 0, top = 0, bottom = 0
  for kind in kinds {
    for _ in 0..kind.count {
      if left + kind.width > width {
        left = 0
        top = bottom + gap
      }

      bottom = max(bottom, top + kind.height)
      if kind.width > width or bottom > height { return false }
      left += kind.width + gap
    }
  }

  true
}
