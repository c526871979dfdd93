// The loop of tape, unrolled into a row of moments that the owner can pick.
import icons { Icon }
import page
import extra/sortable/dragging
import widgets/list_keys
import ./bench
import ./coach
import ./mind
import ./pet
import ./stage
import ./tape { Gap, Memory, Position }
import ./words

live at_risk = stage.shown.at_risk()
live matched = mind.best_run?.positions() else []

var last_focused: Memory? = none

// The Tab key stops only here, and the arrow keys go on from here. It moves with its moment.
live tab_stop: Position = @last_focused.map(it => stage.shown.tape.position_of(it) else 0) else 0

// Where the stretch that's being dragged would go in, if it were dropped now.
var aimed_gap: Gap? = none

live drag = dragging.drag<Memory>(
  on.lift: bench.lift(value),
  on.follow: aim(),
  on.drop: drop(),
  on.cancel: abandon(),
)

fn aim() { @aimed_gap = gap_at(@drag.pointer) }

fn drop() {
  gap = @aimed_gap else return abandon()
  @aimed_gap = none
  if bench.is_cut { bench.splice_at(gap) }
}

fn abandon() {
  @drag.stop()
  @aimed_gap = none
  bench.deselect()
}

// The strip wraps on a narrow screen, so this asks each moment where it is.
fn gap_at(point: dragging.Point) -> Gap? {
  reach = 21.0
  for position in 0..tape.length {
    box = page.rect("#moment-{position}") else continue
    is_in_row = box.y - reach <= point.y <= box.y + box.height + reach
    if is_in_row and box.x - 2.0 <= point.x <= box.x + box.width + 2.0 {
      return if point.x < box.x + box.width / 2.0 { position } else { position + 1 }
    }
  }

  none
}

fn move_focus(event: KeyEvent) {
  move = list_keys.move_for(event.key, :row) else return
  position = list_keys.item_after(move, @tab_stop, tape.length, :wrap, _ => true) else return
  event.prevent_default()
  Window.focus("moment-{position}")
}

pub view Strip() {
  <div
    class="strip"
    class.dragging={@drag.is_lifted}
    role="toolbar"
    aria-label="The tape"
    on.keydown={move_focus(event)}
    on.keydown.escape={abandon()}
    on.touchmove={if @drag.is_lifted { event.prevent_default() }}
  >
    for position, memory in stage.shown.tape.moments key memory.number {
      <Cell position={position} memory={memory}/>
    }
  </div>
  if @drag.is_lifted and bench.selection is some(stretch) {
    <div class="carried" style.left="{@drag.pointer.x}px" style.top="{@drag.pointer.y}px">
      for memory in pet.life.tape.moments[stretch.first..stretch.last + 1] key memory.number {
        <words.Chip activity={memory.activity}/>
      }
    </div>
  }
}

view Cell(position: Position, memory: Memory) {
  live is_at_risk = @at_risk.has(position)
  live is_selected = bench.is_selected(position)
  live state = if memory.is_protected {
    ", protected"
  } else if @is_at_risk {
    ", about to be recorded over"
  } else {
    ""
  }

  <div
    class="cell is-{memory.activity.name}"
    class.protected={memory.is_protected}
    class.cut={bench.is_cut and @is_selected}
    class.accepting={bench.accepts(position + 1)}
    class.aimed-after={@aimed_gap == position + 1 and bench.accepts(position + 1)}
    class.aimed-before={@aimed_gap == 0 and position == 0 and bench.accepts(0)}
    class.sounding={stage.scene is :replaying(sounding) and sounding == position}
    class.at-risk={@is_at_risk}
    class.matched-run={@matched.has(position)}
    class.sequel={mind.best_run?.sequel() == position}
  >
    if position == stage.shown.tape.head { <span class="head">"REC"</span> }
    <button
      id="moment-{position}"
      class="plain"
      class.hinted={coach.points_at_moment(position)}
      aria-label="{words.label(memory)}{@state}"
      aria-pressed={@is_selected}
      tabindex={if position == @tab_stop { 0 } else { -1 }}
      on.focus={@last_focused = memory}
      on.pointerdown={@drag.begin(memory, event.handle)}
      on.click={bench.pick(memory)}
    >
      <words.Symbol activity={memory.activity}/>
      <small>
        if memory.number > 0 { "{memory.number}" }
      </small>
    </button>
    if memory.is_protected { <Icon class="padlock" name={icons.lock}/> }
    if stage.shown.tape.has_join_after(position) { <span class="join"></span> }
    <span class="caret"></span>
  </div>
}

pub view Legend() {
  <ul class="legend" aria-label="Key to the tape">
    <li><span class="key risk"></span>"About to be recorded over"</li>
    <li><Icon class="padlock" name={icons.lock}/>"Protected"</li>
    <li><span class="key run"></span>"The match, and what came next"</li>
    <li><span class="join"></span>"A join"</li>
  </ul>
}
