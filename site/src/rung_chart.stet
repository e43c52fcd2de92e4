// Draws a jeweler's way up and down the ladder, with a dot for each settlement.
import ../../share/ladder { Ladder }
import ../../share/rupees { rupees }
import ../../src/jewelers { PastParcel }

const row_height = 40

// More dots than this would run together on a phone.
const max_dots = 14

pub view RungChart(ladder: Ladder, newest_first: [PastParcel]) {
  live settled = newest_first.filter(past => past.rung is not none)
  live dots = @settled[..min(@settled.size, max_dots)].reversed()

  // The line begins on the rung that they had before the first dot.
  live rungs: List<Int> =
    [@settled.get(max_dots)?.rung else 1] + @dots.filter_map(past => past.rung)
  live current = @rungs.last() else 1

  <div class="chart">
    <ol>
      for number in reverse 1..=ladder.top() {
        rung = ladder.rung(number)
        <li style.height="{row_height}px" aria-current={if number == @current { "step" }}>
          {rung.name} <small>{rupees(rung.limit)}</small>
        </li>
      }
    </ol>
    <svg
      height={ladder.top() * row_height}
      role="img"
      aria-label="Their rung after each settlement"
    >
      for number in 1..=ladder.top() {
        <line class="rung" x1="0" x2="100%" y1={level(ladder, number)} y2={level(ladder, number)}/>
      }
      for i, rung in @rungs key i {
        (left, right, y) = (100 * i / @rungs.size, 100 * (i + 1) / @rungs.size, level(ladder, rung))
        <line x1="{left}%" x2="{right}%" y1={y} y2={y}/>
        if i > 0 {
          <line x1="{left}%" x2="{left}%" y1={level(ladder, @rungs[i - 1])} y2={y}/>
          <circle class={@dots[i - 1].parcel.stage.name} cx="{left}%" cy={y} r="6"/>
        }
      }
    </svg>
  </div>
  <p class="legend">
    <span class="bought">"Bought on time"</span>
    <span class="all_returned">"Returned on time"</span>
    <span class="late">"Late"</span>
  </p>
}

fn level(ladder: Ladder, rung: Int) -> Int { (ladder.top() - rung) * row_height + row_height / 2 }
