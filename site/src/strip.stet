// The loop of tape, unrolled into a row of moments that the owner can pick.
import icons { Icon }
import widgets/list_keys
import ./bench
import ./mind
import ./pet
import ./tape { Memory, Position }
import ./words

live at_risk = pet.shown.at_risk()
live matched = mind.best_run?.positions() else []

// The Tab key stops at only this moment, and the arrow keys move it.
var tab_stop: Position = 0

fn move_focus(event: KeyEvent) {
  move = list_keys.move_for(event.key, :row) else return
  position = list_keys.item_after(move, @tab_stop, tape.length, :wrap, _ => true) else return
  event.prevent_default()
  Window.focus("moment-{position}")
}

pub view Strip() {
  <div class="strip" role="toolbar" aria-label="The tape" on.keydown={move_focus(event)}>
    for position, memory in pet.shown.tape.moments key memory.number {
      <Cell position={position} memory={memory}/>
    }
  </div>
}

view Cell(position: Position, memory: Memory) {
  live is_at_risk = @at_risk.has(position)
  live is_selected = bench.selection?.has(position) else false
  live state = if memory.is_protected {
    ", protected"
  } else if @is_at_risk {
    ", about to be recorded over"
  } else {
    ""
  }

  <div
    class="cell is-{memory.activity.name}"
    class.protected={memory.is_protected}
    class.at-risk={@is_at_risk}
    class.matched-run={@matched.has(position)}
    class.sequel={mind.best_run?.sequel() == position}
  >
    if position == pet.shown.tape.head { <span class="head">"REC"</span> }
    <button
      id="moment-{position}"
      class="plain"
      aria-label="{words.label(memory)}{@state}"
      aria-pressed={@is_selected}
      tabindex={if position == @tab_stop { 0 } else { -1 }}
      on.focus={@tab_stop = position}
      on.click={bench.pick(position)}
    >
      <words.Symbol activity={memory.activity}/>
      <small>
        if memory.number > 0 { "{memory.number}" }
      </small>
    </button>
    if memory.is_protected { <Icon class="padlock" name={icons.lock}/> }
    if pet.shown.tape.has_join_after(position) { <span class="join"></span> }
  </div>
}

pub view Legend() {
  <ul class="legend" aria-label="Key to the tape">
    <li><span class="key risk"></span>"About to be recorded over"</li>
    <li><Icon class="padlock" name={icons.lock}/>"Protected"</li>
    <li><span class="key run"></span>"The match, and what came next"</li>
    <li><span class="join"></span>"A join"</li>
  </ul>
}
