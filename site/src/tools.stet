// The workbench, with the unrolled tape and the tools that change it.
import icons { Icon }
import ./bench
import ./burst
import ./coach { Coach }
import ./edits
import ./pet
import ./spacer { Spacer }
import ./strip { Legend, Strip }

pub view Workbench() {
  <section id="workbench" class="panel workbench" aria-label="Workbench">
    <div class="top">
      <h2>"The tape, unrolled"</h2>
      // Any advice takes the room of the longest, so that the tape doesn't jump under a finger.
      <div class="advice-box steady">
        <p class="advice" aria-live="polite">{bench.advice()}</p>
        <Spacer words={bench.longest_advice()}/>
      </div>
    </div>
    <Strip/>
    <div class="bottom">
      <Tools/>
      <Legend/>
    </div>
    <Coach/>
  </section>
}

// The rest of a burst of clicks would take back what a toggle has just done.
view Tools() {
  live has_nothing = bench.selection is none

  <div class="tools">
    <button
      disabled={@has_nothing}
      aria-pressed={bench.is_cut}
      on.click={if burst.is_first(event) { bench.toggle_cut() }}
    >
      <Icon name={icons.scissors}/>"Splice"
    </button>
    <button
      disabled={@has_nothing}
      on.click={if burst.is_first(event) { bench.toggle_protection() }}
    >
      if bench.is_selection_protected {
        <Icon name={icons.lock_open}/>"Unprotect"
      } else {
        <Icon name={icons.lock}/>"Protect"
      }
    </button>
    <button disabled={@has_nothing} on.click={bench.wind_to_selection()}>
      <Icon name={icons.pencil}/>"Wind to here"
    </button>
    <button
      class="icon"
      aria-label="Wind back"
      data-tip="Wind back"
      on.click={pet.edit_tape(:wind(-1))}
    >
      <Icon name={icons.rewind}/>
    </button>
    <button class="icon" aria-label="Wind on" data-tip="Wind on" on.click={pet.edit_tape(:wind(1))}>
      <Icon name={icons.fast_forward}/>
    </button>
    <button disabled={not edits.can_undo} on.click={bench.undo()}>
      <Icon name={icons.undo_2}/>"Undo"
    </button>
  </div>
}
