// Moves the focus evenly from one key frame to the next.
import ./refocus { Focus }

// Frames count from 1.
pub data Stop { frame: Size, focus: Focus }

pub spec fn are_in_order(stops: [Stop]) -> Bool {
  every i, earlier in stops {
    every k in i + 1..stops.size { earlier.frame < stops[k].frame }
  }
}

pub fn focus_at(stops: [Stop], frame: Size) -> Focus {
  require not stops.is_empty()
  proved require are_in_order(stops)

  // Each stop is met on its frame, and the focus stays put before the first and after the last.
  claim every stop in stops {
    if stop.frame == frame { result == stop.focus }
  }

  claim if frame <= stops[0].frame { result == stops[0].focus }
  claim if frame >= stops[stops.size - 1].frame { result == stops[stops.size - 1].focus }
  claim every i in 1..stops.size {
    if stops[i - 1].frame <= frame <= stops[i].frame {
      is_even(stops[i - 1], stops[i], frame, result)
    }
  }

  next = stops.find_where(stop => stop.frame >= frame) else return stops[stops.size - 1].focus
  if next == 0 { stops[0].focus } else { between(stops[next - 1], stops[next], frame) }
}

// Whether `focus` is the nearest to the straight line from one stop to the other. Of two that are
// as near, it's the one toward 0.
pub spec fn is_even(from: Stop, to: Stop, frame: Int, focus: Int) -> Bool {
  span = to.frame - from.frame
  exact = from.focus * span + (to.focus - from.focus) * (frame - from.frame)
  miss = (focus * span - exact).abs()
  2 * miss < span or (2 * miss == span and (focus * span).abs() < exact.abs())
}

fn between(from: Stop, to: Stop, frame: Size) -> Focus {
  require from.frame < frame <= to.frame
  claim is_even(from, to, frame, result)

  span = to.frame - from.frame
  exact = i128(from.focus) * (to.frame - frame) + i128(to.focus) * (frame - from.frame)
  rounded = Int((2 * exact.abs() + span - 1) / (2 * span))
  if exact < 0 { -rounded } else { rounded }
}

// Between two stops, the focus never overshoots either, and never turns back.
pub proof fn never_turns_back(stops: [Stop], i: Int, frame: Size, later: Size) {
  require are_in_order(stops), 1 <= i < stops.size
  require stops[i - 1].frame <= frame <= later <= stops[i].frame
  claim stops[i - 1].focus <= focus_at(stops, frame) <= focus_at(stops, later) <= stops[i].focus
    or stops[i - 1].focus >= focus_at(stops, frame) >= focus_at(stops, later) >= stops[i].focus

  (from, to) = (stops[i - 1], stops[i])
  (here, there) = (focus_at(stops, frame), focus_at(stops, later))
  keeps_direction(from, to, from.frame, from.focus, frame, here)
  keeps_direction(from, to, frame, here, later, there)
  keeps_direction(from, to, later, there, to.frame, to.focus)
}

proof fn keeps_direction(from: Stop, to: Stop, frame: Int, here: Int, later: Int, there: Int) {
  require from.frame < to.frame, frame <= later
  require is_even(from, to, frame, here), is_even(from, to, later, there)
  claim if from.focus <= to.focus { here <= there }
  claim if from.focus >= to.focus { here >= there }
}
