// The packing slip, which keeps the score and does the sums.
import icons { Icon }
import ../depot
import ../planner
import ../rules/assistance { Assistance }
import ../rules/grid { Edge, column_letter }
import ../rules/mistakes
import ../session
import ../settings
import ./challenge { ChallengeButton }
import ./outcome { Outcome }
import ./planning { Planning }

pub view Slip() {
  <aside aria-label="Packing slip">
    <Score/>
    <p class="commentary" role="status">{session.remark}</p>
    if planner.is_offered { <Planning/> }
    if not session.crossed_out.is_empty() { <Mistakes walls={session.crossed_out}/> }
    if session.game.is_won() or session.notes.is_open {
      <Outcome/>
    } else {
      <Sums/>
      <HelpChoice/>
      <Tips/>
    }
    <Tools/>
  </aside>
}

view Score() {
  <div>
    <h2>{depot.current.title()}</h2>
    <dl class="score">
      <div><dt>"Tilts"</dt><dd>"{session.game.tilts.size}"</dd></div>
      <div><dt>"Par"</dt><dd>"{session.parcel.par()}"</dd></div>
      <div>
        <dt>"Your best"</dt><dd>{session.notes.best.map(best => "{best.tilts}") else "–"}</dd>
      </div>
      <div class="in-all">
        <dt>"In all"</dt><dd>{session.notes.in_all.map(total => "{total}") else "–"}</dd>
      </div>
    </dl>
  </div>
}

view Mistakes(walls: [Edge]) {
  <div class="mistakes">
    <p role="status">
      for index, word in mistakes.describe(walls).words().list() key index {
        if index > 0 { " " }
        <span>{word}</span>
      }
    </p>
    <button on.click={session.rub_out_mistakes()}>"Rub them out"</button>
  </div>
}

view Sums() {
  live grams = session.readings
  live total = @grams.top_left + @grams.top_right + @grams.bottom_pair()

  <dl class="sums">
    <div class="for-column">
      <dt>"Right pair"</dt>
      <dd>"{@grams.top_right}+{@grams.bottom_right} = {@grams.right_pair()} g"</dd>
      <dd class="answer">
        "col {session.marked_cell.map(cell => column_letter(cell.column)) else "?"}"
      </dd>
    </div>
    <div class="for-row">
      <dt>"Bottom pair"</dt>
      <dd>"{@grams.bottom_left}+{@grams.bottom_right} = {@grams.bottom_pair()} g"</dd>
      <dd class="answer">"row {session.marked_cell.map(cell => "{cell.row + 1}") else "?"}"</dd>
    </div>
    <div><dt>"All four"</dt><dd>"{@total} g"</dd></div>
  </dl>
}

view HelpChoice() {
  <div role="group" aria-labelledby="help-choice">
    <h3 id="help-choice">"Mark on the lid for me"</h3>
    <div class="segmented">
      for choice in Assistance.all {
        <button aria-pressed={choice == settings.help} on.click={settings.set_help(choice)}>
          {choice.title}
        </button>
      }
    </div>
  </div>
}

view Tips() {
  <ul class="tips">
    <li><Icon name={icons.pencil}/>"Tap a grid line to pencil in a wall."</li>
    <li class="wide-only">
      <Icon name={icons.keyboard}/>
      if planner.is_on { "Arrows plan. " } else { "Arrows tilt. " }
      "With Shift, they pencil."
    </li>
  </ul>
}

view Tools() {
  <div class="tools">
    // With `disabled`, some browsers would swallow the arrow keys while this has the focus.
    <button aria-disabled={session.game.tilts.is_empty()} on.click={session.start_over()}>
      <Icon name={icons.rotate_ccw}/>"Start over"
    </button>
    <button disabled={session.notes.is_open} on.click={session.ask_to_cut_open()}>
      <Icon name={icons.scissors}/>"Cut it open"
    </button>
    if session.notes.best is some(best) {
      <ChallengeButton best={best} in_all={session.notes.in_all}/>
    }
  </div>
}
