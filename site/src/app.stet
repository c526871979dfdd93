// The Cassette Pet, whose whole memory is one short loop of tape.
import icons { Icon }
import widgets/dialog
import widgets/toasts
import widgets/tooltips
import ./album { Album }
import ./burst
import ./cassette { Cassette }
import ./diary { Diary, Narration }
import ./guide { Guide }
import ./keys
import ./mind { Mind }
import ./offers { Offers }
import ./pet
import ./room
import ./sound
import ./spacer { Spacer }
import ./stage
import ./take_back { TakeBack }
import ./tools { Workbench }
import ./tricks { Tricks }

// No handler can lose a protected moment. The saved pet is only changed by `pet.save`, which
// calls `Life.apply`, and is only replaced once its owner has agreed. Muting has its own slot.
claim never uses Storage.set except [pet.save, pet.start_over, sound.toggle]
claim before pet.start_over() { dialog.confirm returned true }

var is_guide_open = false

view Page() {
  <div
    class="desk"
    class.dark={room.is_dark}
    on.keydown={keys.press(event)}
    on.focusin={burst.end()}
  >
    <Masthead/>
    if pet.is_unreadable {
      <p class="alert warning" role="alert">
        "The saved tape couldn't be read, so this is a new pet."
      </p>
    }
    <main>
      <Cassette/>
      <section class="panel care" aria-label="Today">
        <Diary/>
        <Narration/>
        <Mind/>
        <TakeBack/>
        <Offers/>
      </section>
      <Workbench/>
      <Tricks/>
      <Album/>
    </main>
    if @is_guide_open { <Guide on.close={@is_guide_open = false}/> }
    <dialog.ConfirmDialog/>
    <toasts.ToastList/>
    <tooltips.Tooltips/>
  </div>
}

view Masthead() {
  <header>
    <h1>"The Cassette Pet"</h1>
    <p>"All it knows is on one short loop of tape."</p>
    <div class="controls">
      <button
        class="ghost"
        on.click={if stage.replay.running { stage.skip() } else { stage.replay() }}
      >
        if stage.replay.running {
          // The header wraps the same way for both labels.
          <Icon name={icons.square}/>
          <span class="steady"><span>"Stop"</span><Spacer words="Play the tape"/></span>
        } else {
          <Icon name={icons.play}/>"Play the tape"
        }
      </button>
      <button
        class="ghost icon"
        aria-label="Mute"
        data-tip="Mute"
        aria-pressed={sound.is_muted}
        on.click={sound.toggle()}
      >
        <Icon name={if sound.is_muted { icons.volume_x } else { icons.volume_2 }}/>
      </button>
      <button class="ghost" on.click={@is_guide_open = true}>
        <Icon name={icons.book_open}/>"How it works"
      </button>
    </div>
  </header>
}
