// The hold button, and the gauge that says when to let go of it.
import ./livery { Livery }
import ./words
import ../game
import ../rules/spacing { Advice, Spacing, overdue_from, send_from }
import ../rules/town { bus_count }

pub view HoldButton() {
  <button
    id="hold"
    class="hold plain"
    aria-label="Hold the bus"
    aria-pressed={game.is_signalling}
    autofocus={game.phase == :playing}
    on.pointerdown={if event.button == 0 { game.press(:pointer(event.id)) }}
    // With this handler, the button hears a release that happens outside it.
    on.pointermove={}
    on.pointerup={game.release(:pointer(event.id))}
    on.pointercancel={game.release(:pointer(event.id))}
    on.contextmenu={event.prevent_default()}
    on.keydown.enter={if not event.repeat { game.press(:enter_key) }}
  >
    <strong>{prompt(game.is_signalling, game.shift.inspected.is_holding)}</strong>
    <small>
      if game.is_signalling {
        "Let go to send it on"
      } else {
        "Keep this pressed" <span class="wide-only">", or the space bar"</span>
      }
    </small>
  </button>
}

table prompt(is_signalling: Bool, is_holding: Bool) -> Str {
  false | _     => "Hold the bus"
  true  | false => "The bus will wait"
  true  | true  => "Holding…"
}

pub view Gauge(spacing: Spacing) {
  live is_here = spacing.distance == 0

  ahead = Livery.all[(spacing.bus + bus_count - 1) % bus_count]
  behind = Livery.all[(spacing.bus + 1) % bus_count]
  livery = Livery.all[spacing.bus]

  <div class="gauge">
    <p class="advice">"{livery.label} {describe(@is_here, spacing.advice())}"</p>
    <div class="zones {spacing.advice().name}" class.here={@is_here} aria-hidden="true">
      <span style.width="{send_from}%">"Too close"</span>
      <span style.width="{overdue_from - send_from}%">"Go"</span>
      <span style.width="{100 - overdue_from}%">"Late"</span>
      <i class="needle" style.left="{spacing.progress()}%" style.color={livery.color}></i>
    </div>
    <p class="gaps">
      <span>"{behind.label} is {words.gap(spacing.gap_behind)} behind"</span>
      <span>"{ahead.label} is {words.gap(spacing.gap_ahead)} ahead"</span>
    </p>
  </div>
}

table describe(is_here: Bool, advice: Advice) -> Str {
  false | :hold    => "is coming, too soon."
  false | :send    => "is coming, nicely spaced."
  false | :overdue => "is coming, late."
  true  | :hold    => "is too close. Hold it."
  true  | :send    => "is nicely spaced. Let it go."
  true  | :overdue => "is late. Let it go!"
}
