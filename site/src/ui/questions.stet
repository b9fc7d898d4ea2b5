// The questions that are asked before work is thrown away. They're drawn here, and not by
// dialog.confirm, because the town goes on meanwhile, and so does the number who are waiting.
import widgets/dialog { AlertDialog }
import widgets/toasts
import ../plans/plan { Plan }
import ../plans/shelf { Kept, Shelf }
import ../rules/stop { StopId }
import ../rules/town { Town }
import ../world { World }
import ./commands
import ./plans
import ./session
import ./tools
import ./words

pub type Question = remove_stop(StopId) | start_over | clear_island | use_plan(Kept)

data Wording { title: Text, loss: Text, yes: Text }

pub var asked: Question? = none

pub fn ask(question: Question) { @asked = question }

// If the island's present plan is kept, nothing will be lost, so there's no need to ask.
pub fn ask_to_use(kept: Kept) {
  if plans.shelf.has(Plan(session.world.town)) { use_plan(kept) } else { ask(:use_plan(kept)) }
}

fn use_plan(kept: Kept) {
  session.use_plan(kept.plan)
  commands.show(none)
  toasts.show(words.plan_used(kept, session.world.town))
}

pub fn agree(question: Question) {
  @asked = none
  match question {
    :remove_stop(id) => session.remove_stop(id)
    :start_over => start_again(World())
    :clear_island => start_again(World.empty())
    :use_plan(kept) => use_plan(kept)
  }
}

fn start_again(take world: World) {
  session.start_again(world)
  tools.pick_up(:look)
  commands.show(none)
}

fn wording_of(question: Question, town: Town, shelf: Shelf) -> Wording {
  match question {
    :remove_stop(id) => {
      stop = town.stops.get(id) else panic("no stop can be removed while a question shows")
      waiting = stop.line.waiting.size.with_noun("person is", "people are")
      Wording {
        title: "Remove {stop.name}?",
        loss: "{waiting} waiting there. Its line, its rings and its rule will be lost.",
        yes: "Yes, remove it",
      }
    }
    :start_over => Wording {
      title: "Start over?",
      loss: "{loss_of_island(town)}{loss_of_plans(shelf)} The island will be as you first found it.",
      yes: "Yes, start over",
    }
    :clear_island => Wording {
      title: "Clear the island?",
      loss: loss_of_island(town) + loss_of_plans(shelf),
      yes: "Yes, clear it",
    }
    :use_plan(kept) => Wording {
      title: "Use {kept.title()}?",
      loss: "The island's present plan isn't kept. Its rules, rounds and drivers will be lost.",
      yes: "Yes, use it",
    }
  }
}

fn loss_of_island(town: Town) -> Text {
  if town.stops.size == 0 { return "The clock and the count of cones will be lost." }
  parks = town.stops.size.with_noun("park", "parks")
  "{parks} will be lost, with every line, ring and round, the clock and the count of cones."
}

// A sentence to follow that one, once any plan has been tried.
fn loss_of_plans(shelf: Shelf) -> Text {
  if shelf.last_number == 0 { return "" }
  match shelf.kept.size {
    0 => " Plans will be numbered from 1 again."
    1 => " The kept plan will be lost too, and plans will be numbered from 1 again."
    else =>
      " The {shelf.kept.size} kept plans will be lost too, and plans will be numbered from 1 again."
  }
}

pub view Asking(question: Question) {
  live wording = wording_of(question, session.world.town, plans.shelf)

  <AlertDialog
    class="confirm question"
    aria-label={@wording.title}
    aria-describedby="loss"
    on.close={@asked = none}
  >
    <h2>{@wording.title}</h2>
    <p id="loss">{@wording.loss}</p>
    <div class="confirm-buttons">
      <button autofocus on.click={@asked = none}>"Cancel"</button>
      <button class="danger" on.click={agree(question)}>{@wording.yes}</button>
    </div>
  </AlertDialog>
}
