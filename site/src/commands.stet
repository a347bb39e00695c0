// What the keyboard's shortcuts and the top bar's buttons do.
import widgets/shortcuts { Command }
import ./desk
import ./outlining

pub type Order = take_back | give_up | put_back | compare | undo | redo | new_landscape

const undo_and_redo: List<Command<Order>> = [
  Command { id: :undo, label: "Undo", keys: "mod+z" },
  Command { id: :redo, label: "Redo", keys: "mod+shift+z" },
]

pub live available: List<Command<Order>> = match desk.subject {
  :drawing => [
    Command { id: :take_back, label: "Take back a corner", keys: "backspace" },
    Command { id: :take_back, label: "Take back a corner", keys: "mod+z" },
    Command { id: :give_up, label: "Stop drawing", keys: "escape" },
  ]
  _ if outlining.held is not none => [
    Command { id: :put_back, label: "Put the corner back", keys: "escape" },
  ]
  :scene(_) | :task(_) => undo_and_redo
    + [Command { id: Order.compare, label: "Go back to the comparison", keys: "escape" }]
  :comparison => undo_and_redo
}

// While an outline is being drawn, Undo is about its corners.
pub live undo: Order = if desk.subject == :drawing { :take_back } else { :undo }
pub live can_undo = if @undo == :take_back { not outlining.draft.is_empty() } else { desk.can_undo }
pub live can_redo = desk.can_redo and desk.subject != :drawing

pub fn run(order: Order) {
  // Anything else would pull the outline out from under a drawing or a drag.
  if order != :take_back { outlining.interrupt() }
  match order {
    :take_back => outlining.take_back_corner()
    :give_up => outlining.give_up()
    :put_back => {}
    :compare => desk.show(:comparison)
    :undo => desk.undo()
    :redo => desk.redo()
    :new_landscape => desk.move_to_new_landscape()
  }
}
