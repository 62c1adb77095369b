// The screen on which a day is played.
import ./briefing { Briefing }
import ./controls { Gauge, HoldButton }
import ./score { Score }
import ./stop_scene { StopScene }
import ./timeline { Timeline }
import ./town_map { TownMap }
import ../game

pub view Street() {
  live day = game.shift.day

  <Timeline day={@day} time={game.shift.now()}/>
  <div class="street" class.rainy={@day == :thursday} class.before-work={game.phase == :briefing}>
    <div class="map">
      <div class="picture">
        <TownMap day={@day} moment={game.current.inspected} has_inspector={true}/>
      </div>
    </div>
    <div class="desk">
      <div class="scene"><div class="picture"><StopScene key={@day}/></div></div>
      if game.phase == :briefing {
        <Briefing day={@day}/>
      } else {
        <div class="controls">
          <Gauge spacing={game.spacing}/>
          <HoldButton/>
        </div>
      }
    </div>
    <Score day={@day} record={game.current}/>
  </div>
}
