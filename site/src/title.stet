// The first screen, where the bell interrupts the rehearsal and the player picks who is ringing it.
import icons { Icon }
import ./art/troupe { Troupe }
import ./art/visitor_figure { VisitorFigure }
import ./game
import ./rules/bodies { Stance }
import ./rules/caller { last_day, read_day }
import ./rules/house { doorway_count }
import ./rules/visitors { Visitor }
import ./stage { Stage }
import ./words

pub view Title() {
  <div class="bill">
    <section class="poster">
      <hgroup>
        <p class="overline">"Ten acrobats · One doorbell"</p>
        <h1>"Somebody Get the Door"</h1>
        <p>
          "Nobody is willing to get down. Walk them through the house, in a shape that fits each doorway."
        </p>
      </hgroup>
      <dl>
        <div><dt>"Lean"</dt><dd>"to climb to one side"</dd></div>
        <div><dt>"Crouch"</dt><dd>"to spread the rows"</dd></div>
        <div><dt>"Stop short"</dt><dd>"to stack them higher"</dd></div>
      </dl>
      <div class="visitors" role="group" aria-labelledby="who">
        <h2 id="who">"Who’s ringing?"</h2>
        for visitor in Visitor.all { <Ticket visitor={visitor}/> }
      </div>
      <BusyDay/>
    </section>
    <Stage walk={game.walk}><Rehearsal/></Stage>
  </div>
}

view Ticket(visitor: Visitor) {
  live best = game.records.best(visitor)
  live stars = @best.map(score => score.stars(visitor)) else 0

  <button
    class="plain ticket"
    aria-label={visitor.title}
    aria-describedby="about-{visitor.name}"
    autofocus={visitor == :postie}
    on.click={game.start(visitor)}
  >
    <svg class="portrait" viewBox="-44 -174 84 84" aria-hidden="true">
      <VisitorFigure visitor={visitor}/>
    </svg>
    <span id="about-{visitor.name}">
      <span><strong>{visitor.title}</strong>" {visitor.errand}"</span>
      <small class="record">
        if @best is some(score) {
          "Best: {score.aboard} aboard in {words.clock(score.ms)}"
        } else {
          "{doorway_count(visitor.route())} doorways"
        }
      </small>
    </span>
    <span class="rating" role="img" aria-label="{@stars} of 3 stars">
      for i in 0..3 {
        <span class.won={i < @stars}><Icon name={icons.star}/></span>
      }
    </span>
  </button>
}

view BusyDay() {
  var typed = "{1 + Random.below(last_day)}"
  var is_refused = false

  fn begin() {
    if read_day(@typed) is some(day) { return game.start_day(day) }
    @is_refused = true
    Window.focus("day")
  }

  <form class="busy-day" aria-labelledby="busy-day" on.submit={begin()}>
    <div>
      <h2 id="busy-day">"A busy day"</h2>
      <small>"Callers come until one is disappointed."</small>
      if game.busiest_day is some(best) {
        <p class="day-record">"Record: {best.pleased} pleased on day {best.day}"</p>
      }
    </div>
    <p id="refusal" role="alert">
      if @is_refused { "A day is a whole number from 1 to {last_day}." }
    </p>
    <div class="choices">
      <label>
        "Day"
        <input
          id="day"
          inputmode="numeric"
          autocomplete="off"
          aria-invalid={@is_refused}
          aria-describedby="refusal"
          value={edit @typed}
          on.input={@is_refused = false}
        />
      </label>
      <button class="primary">"Begin the day"</button>
    </div>
  </form>
}

view Rehearsal() {
  <g transform="translate(0 50) scale(1.3)">
    <g class="wobble"><Troupe pyramid={game.walk.pyramid} stance={Stance {}} moods={Map()}/></g>
  </g>
  <g transform="translate(-175 -400) rotate(-12)"><text class="chime">"Ding"</text></g>
  <g transform="translate(175 -385) rotate(10)"><text class="chime dong">"dong!"</text></g>
}
