// How to read the island, and how to start again.
import icons { Icon }
import widgets/dialog { Dialog }
import widgets/shortcuts
import ./commands
import ./questions

pub view Help(on.close) {
  <Dialog aria-label="Help" on.close={on.close()}>
    <h2>"When should a van drive on?"</h2>
    <p>
      "A van makes 240 cones an hour. If a park draws more people than that, a van that serves "
      "until it's empty never leaves. Tap a park to change its rule, and watch who pays for it."
    </p>
    <ul>
      <li><b>"Spirals"</b> " are queues, served from the middle."</li>
      <li>
        <b>"Rings"</b>
        " are past visits, with the newest outside. A longer wait is wider and darker."
      </li>
      <li>
        <b>"A flag"</b>
        " stands behind the last person who'll be served on this visit. Vans that share a stop "
        "add up their fixed numbers."
      </li>
      <li>
        <b>"Dotted tracks"</b> " lead to the stops that an automatic driver could choose next."
      </li>
      <li><b>"Balloons"</b> " bring cones to a van that's running low."</li>
    </ul>
    <p>
      <b><Icon name={icons.bot}/>" An automatic driver"</b>
      " passes over a stop that another van has, by serving there or driving to it. When those are "
      "all that's left of its round, it goes to one anyway, so that nobody who's waiting is left out."
    </p>
    <p>
      <b><Icon name={icons.flask_conical}/>" Plans"</b>
      " shows whether a change helped. “Try this plan” runs your rules, rounds and drivers for a "
      "whole day, out of sight, on the same crowds each time. Change something and try again, to see "
      "who gained and who paid. Six plans are kept, and “Use this plan” goes back to one."
    </p>
    <shortcuts.Sheet class="wide-only" commands={commands.all}/>
    <p class="wide-only">
      "While the island has the focus, the arrow keys pan, and + and - zoom. To place a stop, choose "
      "a spot with the arrows and press Enter."
    </p>
    <div class="row">
      <button on.click={questions.ask(:start_over)}>"Start over"</button>
      <button on.click={questions.ask(:clear_island)}>"Clear the island"</button>
      <button class="primary end" autofocus on.click={on.close()}>"Done"</button>
    </div>
  </Dialog>
}
