// The running score, beside a dial for each of the two towns.
import ./livery { Livery }
import ./tone { tone_of }
import ./words
import ../rules/day { Day }
import ../rules/mabel { saved_by_mabel }
import ../rules/route { loop_length }
import ../rules/shift { Record }
import ../rules/snapshot { Snapshot }

pub view Score(day: Day, record: Record) {
  saved = record.minutes_saved()

  <div class="score">
    <TownTotal label="With you" moment={record.inspected}/>
    <TownTotal label="No inspector" moment={record.uninspected}/>
    <p class="balance">
      <small>
        if saved < 0 { "Lost so far" } else { "Saved so far" }
      </small>
      <strong class={tone_of(saved)}>{words.minutes(saved.abs())}</strong>
      <small>"Target {words.minutes(saved_by_mabel(day))}"</small>
    </p>
  </div>
}

view TownTotal(label: Str, moment: Snapshot) {
  <div class="total">
    <svg viewBox="-30 -30 60 60" aria-hidden="true">
      <circle r="22" fill="none" stroke="#8886" stroke-width="5"/>
      for index, state in moment.buses key index {
        <circle
          cy={24 - 2 * index}
          r="6"
          fill={Livery.all[index].color}
          transform="rotate({-F64(state.position % loop_length) * 360.0 / F64(loop_length)})"
        />
      }
    </svg>
    <p>
      <small>{label}</small>
      <strong>{words.minutes(moment.waiting.minutes())}</strong>
      <small>"of waiting"</small>
    </p>
  </div>
}
