// Generated runs of adding and removing, on the model's small view.

import ./laps { DuplicateLap, Overlay, UnknownLap }
import ./model { Channel, Move, channel_of, small_view }

// With so few ids, steps often name the same lap.
pub type Id = Int where 0 <= it <= 4
pub type Action = add(Id, List<Move>) | remove(Id)

// Takes each action in an overlay and in a plain Map, and returns both.
pub fn after(actions: [Action]) -> (Overlay, Map<Int, Channel>) {
  var overlay = Overlay(small_view), kept = Map<Int, Channel>()
  for action in actions {
    match action {
      :add(id, moves) => {
        channel = channel_of(moves)
        if kept.has(id) {
          expect overlay.add(channel.as_lap(id)) fails DuplicateLap { .. }
        } else {
          overlay.add(channel.as_lap(id))
          kept[id] = channel
        }
      }
      :remove(id) => if kept.swap_remove(id) is none {
        expect overlay.remove(id) fails UnknownLap { .. }
      } else {
        overlay.remove(id)
      }
    }
  }

  (overlay, kept)
}
