// A story's actions as one list, in which each is known by its position.
import ./story { Step }
import ./vocabulary { Action }

// An action, and the position of its step.
pub data Turn { step: Size, action: Action }

// Where to find an action in a story's steps.
pub data ActionId { step: Size, index: Size }

// Until a story has been replayed, this is the only order that its actions have.
pub fn in_page_order(steps: [Step]) -> List<ActionId> {
  var ids = List<ActionId>()
  for at, step in steps {
    for index in 0..step.meaning.actions.size { ids.push(ActionId { step: at, index }) }
  }

  ids
}

pub fn action_at(steps: [Step], id: ActionId) -> edit Action {
  steps[id.step].meaning.actions[id.index]
}
