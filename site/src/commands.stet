// What the keyboard's shortcuts and the top bar's buttons do.
import widgets/shortcuts { Command }
import ./desk
import ./outlining

pub type Order = take_back | cancel | compare | undo | redo | new_landscape

const undo_and_redo: List<Command<Order>> = [
  Command { id: :undo, label: "Undo", keys: "mod+z" },
  Command { id: :redo, label: "Redo", keys: "mod+shift+z" },
]

pub live available: List<Command<Order>> = if outlining.is_drawing {
  [
    Command { id: :take_back, label: "Take back a corner", keys: "backspace" },
    Command { id: :take_back, label: "Take back a corner", keys: "mod+z" },
    Command { id: :cancel, label: "Stop drawing", keys: "escape" },
  ]
} else if outlining.held is not none {
  [Command { id: :cancel, label: "Put the corner back", keys: "escape" }]
} else if desk.inspected is not none {
  undo_and_redo
    + [Command { id: Order.compare, label: "Go back to the comparison", keys: "escape" }]
} else {
  undo_and_redo
}

pub fn run(order: Order) {
  // Anything else would pull the outline out from under a drawing or a drag.
  if order != :take_back { outlining.cancel() }
  match order {
    :take_back => outlining.take_back_corner()
    :cancel => {}
    :compare => desk.inspect(none)
    :undo => desk.undo()
    :redo => desk.redo()
    :new_landscape => desk.move_to_new_landscape()
  }
}
