// The sheet where plans are tried, kept and compared.
import icons { Icon }
import widgets/dialog { Dialog }
import ../plans/shelf { Kept }
import ./compare_plans { ComparePlans }
import ./plans { Outcome }
import ./questions
import ./results { Results }
import ./session
import ./words

fn notice_of(outcome: Outcome) -> Text {
  match outcome {
    :tried(number) => "This plan is kept as Plan {number}."
    :already_kept(number) => "This is Plan {number}, which has been tried on these crowds already."
    :no_room => "Six plans are kept already. Forget one to make room, and then try again."
  }
}

pub view PlansSheet(on.close) {
  var outcome: Outcome? = none

  <Dialog class="plans" aria-label="Plans" on.close={on.close()}>
    <header class="row">
      <h2>"Plans"</h2>
      <button
        class="primary end"
        autofocus
        on.click={@outcome = plans.try_plan(session.world.town)}
      >
        <Icon name={icons.flask_conical}/>"Try this plan"
      </button>
      <button on.click={on.close()}>"Done"</button>
    </header>
    <p class="about">
      "A plan is every stop's rule, and every van's round and driver. A trial runs the island's "
      "plan for a day, out of sight, on the same crowds each time."
    </p>
    <p role="status" class.refused={@outcome == :no_room}>
      if @outcome is some(outcome) { {notice_of(outcome)} }
    </p>
    <div class="shelf" role="group" aria-label="Kept plans" tabindex="-1">
      for kept in plans.shelf.kept {
        <KeptPlan
          kept={kept}
          on.forget={
            plans.forget(kept.number)
            @outcome = none
          }
        />
      }
      if plans.shelf.kept.is_empty() {
        <p class="none">"No plan is kept. Try this one, change something, and try again."</p>
      }
    </div>
    if not plans.shown.is_empty() { <ComparePlans/> }
    for kept in plans.shown { <Results kept={kept}/> }
  </Dialog>
}

view KeptPlan(kept: Kept, on.forget) {
  live island = kept.island()

  <article class="kept" class.shown={plans.shown.any(one => one.number == kept.number)}>
    <h3>{kept.title()}</h3>
    <dl class="facts">
      <div><dt>"Mean wait"</dt><dd>{words.wait_with_unit(@island.mean())}</dd></div>
      <div><dt>"Found it full"</dt><dd>{@island.found_full.with_commas()}</dd></div>
    </dl>
    <div class="row">
      <button
        class="small"
        aria-label="Use this plan, {kept.title()}"
        on.click={questions.ask_to_use(kept)}
      >
        "Use this plan"
      </button>
      <button
        class="small ghost danger end"
        aria-label="Forget {kept.title()}"
        on.click={on.forget()}
      >
        "Forget"
      </button>
    </div>
  </article>
}
