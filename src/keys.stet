// The frames at which the user sets the focus of a shot.
import ./autofocus { Area }
import ./refocus { Focus }

pub type Aim = by_hand(Focus) | sharpest_in(Area)

// Frames count from 1.
pub data KeyFrame { frame: Size, aim: Aim }

pub KeyFrame is Shown {
  fn text(self) -> Text {
    match @aim {
      :by_hand(focus) => "{@frame}:{focus}"
      :sharpest_in(area) => "{@frame}:{area}"
    }
  }
}

pub KeyFrame is FromText {
  misfit = "has to be N:FOCUS, with a focus from -65535 to 65535, or N:X,Y,WIDTH,HEIGHT"

  fn read(text: Str) -> KeyFrame? {
    (number, some(rest)) = text.cut(':') else return none
    aim = if Area.read(rest) is some(area) {
      Aim.sharpest_in(area)
    } else {
      Aim.by_hand(try Focus.of(try rest.to_int()))
    }

    KeyFrame { frame: try Size.of(try number.to_int()), aim }
  }
}

pub type BadKey = outside(frame: Size) | repeated(frame: Size)

pub fn BadKey.message(self) -> Text {
  match self {
    :outside(frame) => "--key names frame {frame}, which isn't in the shot"
    :repeated(frame) => "--key names frame {frame} twice"
  }
}

// Whether each is on a frame of the shot, and on a later one than those before it.
pub spec fn suit(keys: [KeyFrame], frames: Int) -> Bool {
  every i, key in keys {
    1 <= key.frame <= frames and every k in i + 1..keys.size { key.frame < keys[k].frame }
  }
}

pub fn in_order(keys: [KeyFrame], frames: Size) -> List<KeyFrame> fails BadKey {
  claim if succeeds { is_permutation(result, keys) and suit(result, frames) }

  sorted = keys.sorted_by(key => key.frame)
  for i, key in sorted {
    if not 1 <= key.frame <= frames { fail :outside(key.frame) }
    if i > 0 and sorted[i - 1].frame == key.frame { fail :repeated(key.frame) }
  }

  sorted
}
