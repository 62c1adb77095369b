import icons { Icon }
import widgets/tabs
import widgets/tooltips
import ./game
import ./sound { SoundButton }
import ./views/pause { PauseDialog }
import ./views/report { Report }
import ./views/street { Street }
import ./views/week { WeekTabs }

view Page() {
  <main
    class.at-work={game.phase is :playing | :paused}
    on.keydown={key_down(event)}
    on.keyup={key_up(event)}
  >
    <header>
      <h1><img src="/icon.svg" alt=""/>"Three Buses at Once"</h1>
      if game.phase is :playing | :paused {
        <button
          class="icon"
          aria-label="Pause"
          data-tip="Pause"
          data-tip-keys="P"
          on.click={game.pause()}
        >
          <Icon name={icons.pause}/>
        </button>
      } else {
        <WeekTabs/>
      }
      <SoundButton/>
    </header>
    match game.phase {
      :briefing => <tabs.Panel id="week" class="screen"><Street/></tabs.Panel>
      :playing | :paused => <div class="screen"><Street/></div>
      :report => <tabs.Panel id="week" class="screen"><Report/></tabs.Panel>
    }
    if game.phase == :paused { <PauseDialog/> }
    <tooltips.Tooltips/>
  </main>
}

fn key_down(event: KeyEvent) {
  if event.key == " " and (game.phase == :playing or event.repeat) {
    // A space bar that's still down when the day ends mustn't scroll the report away.
    event.prevent_default()
    game.press(:space_bar)
  } else if event.key is "p" | "P" and not (event.ctrl or event.meta) {
    game.pause()
  }
}

fn key_up(event: KeyEvent) {
  if event.key == "Enter" { game.release(:enter_key) }
  if event.key == " " and game.phase == :playing {
    // Otherwise the browser would click whichever button has the focus.
    event.prevent_default()
    game.release(:space_bar)
  }
}
