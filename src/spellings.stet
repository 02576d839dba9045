// What each thread calls a lock or a signal, which may differ if copies lead to it.
import ./story { Step }
import ./vocabulary { Subject }

data Mention { step: Size, name: Text }

pub type Spellings {
  steps: [Step],
  mentions: Map<(Size, Size), List<Mention>>,  // by thread and linked group, in reading order
}

pub fn Spellings.new(steps: [Step]) -> Spellings {
  var mentions = Map<(Size, Size), List<Mention>>()
  for at, step in steps {
    for action in step.meaning.actions {
      some(:linked(group)) = action.sync?.subject() else continue
      mention = Mention { step: at, name: action.subject_name }
      mentions.get_or_insert((step.thread, group), []).push(mention)
    }
  }

  Spellings { steps, mentions }
}

// A subject, as a step's thread has last written it by the end of that step. It has to have
// used the subject by then.
pub fn Spellings.at(self, step: Size, subject: Subject) -> Str {
  match subject {
    :shared(name) | :private(name, _) => name
    :linked(group) => {
      own = @mentions[(@steps[step].thread, group)]
      own[own.partition_point(mention => mention.step <= step) - 1].name
    }
  }
}
