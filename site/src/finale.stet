// The last screen, where the visitor sees who has come to the door.
import icons { Icon }
import ./art/doorstep { Doorstep }
import ./game
import ./rules/caller { Caller }
import ./rules/day { Demand, has_pleased, meets, pleased_so_far }
import ./rules/verdict { Star, shape_of }
import ./rules/walk { Walk }
import ./words

pub view Finale(walk: Walk) {
  live shape = shape_of(walk.pyramid)
  live score = walk.score()

  <div class="bill">
    <section class="poster">
      <hgroup>
        <p class="overline">"{walk.visitor.title} beholds"</p>
        <h1 tabindex="-1" autofocus>{@shape.title}</h1>
        <p class="tally">"{@score.aboard} of 10 aboard, in {words.clock(@score.ms)}"</p>
        if game.is_new_best { <p class="overline">"Your best yet"</p> }
      </hgroup>
      <blockquote>"“{words.greeting_for(walk)} {words.review(@shape)}”"</blockquote>
      if walk.caller is some(caller) {
        <Demands walk={walk} caller={caller}/>
      } else {
        <Stars walk={walk}/>
      }
      if not walk.falls.is_empty() { <p class="lost">{words.left_behind(walk.falls)}</p> }
      if not walk.sitting_out.is_empty() {
        <p class="sitting-out">{words.sitting_out(walk.sitting_out)}</p>
      }
      <div class="choices">
        if has_pleased(walk) {
          <button class="primary" on.click={game.start_next_call()}>"Next caller"</button>
        } else if walk.caller is some(caller) {
          <button class="primary" on.click={game.start_over()}>"Same day again"</button>
          <button on.click={game.start_another_day(caller.day)}>"Another day"</button>
        } else {
          if walk.visitor.next() is some(next) {
            <button class="primary" on.click={game.start(next)}>"Next visitor"</button>
          }
          <button on.click={game.start_over()}>"Once more"</button>
        }
        <button on.click={game.go_upstairs()}>"Back upstairs"</button>
      </div>
    </section>
    <Doorstep
      pyramid={walk.pyramid}
      visitor={walk.visitor}
      label="{words.names(walk.pyramid.aboard())} at the open door"
    />
  </div>
}

view Stars(walk: Walk) {
  <ul class="stars">
    for star in Star.all {
      is_earned = walk.score().earns(star, walk.visitor)
      <li class.earned={is_earned}>
        <Icon name={icons.star}/>
        <span class="sr-only">
          if is_earned { "Won: " } else { "Missed: " }
        </span>
        {star.title}
      </li>
    }
  </ul>
}

view Demands(walk: Walk, caller: Caller) {
  <ul class="demands">
    for demand in Demand.all {
      is_met = meets(walk, demand)
      <li class.earned={is_met}>
        <Icon name={if is_met { icons.circle_check } else { icons.circle_x }}/>
        <span class="sr-only">
          if is_met { "Met: " } else { "Missed: " }
        </span>
        {words.demand(demand, caller.asks_for(walk.pyramid.places.size))}
      </li>
    }
  </ul>
  <p class="outcome">
    <strong>
      if has_pleased(walk) {
        "{walk.visitor.title} is pleased. "
      } else {
        "{walk.visitor.title} is disappointed, and the day is over. "
      }
    </strong>
    "Day {caller.day}: {pleased_so_far(walk)} pleased so far."
  </p>
}
