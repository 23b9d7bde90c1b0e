// The last screen, where the visitor sees who has come to the door.
import icons { Icon }
import ./art/doorstep { Doorstep }
import ./game
import ./rules/verdict { Star, shape_of }
import ./rules/walk { Walk }
import ./words

pub view Finale(walk: Walk) {
  live shape = shape_of(walk.pyramid)
  live score = walk.score()

  <div class="bill">
    <section class="poster">
      <hgroup>
        <p class="overline">"{walk.visitor.title} beholds"</p>
        <h1 tabindex="-1" autofocus>{@shape.title}</h1>
        <p class="tally">"{@score.aboard} of 10 aboard, in {words.clock(@score.ms)}"</p>
        if game.is_new_best { <p class="overline">"Your best yet"</p> }
      </hgroup>
      <blockquote>"“{words.greeting(walk.visitor, @score)} {words.review(@shape)}”"</blockquote>
      <ul class="stars">
        for star in Star.all {
          is_earned = @score.earns(star, walk.visitor)
          <li class.earned={is_earned}>
            <Icon name={icons.star}/>
            <span class="sr-only">
              if is_earned { "Won: " } else { "Missed: " }
            </span>
            {star.title}
          </li>
        }
      </ul>
      if not walk.falls.is_empty() { <p class="lost">{words.left_behind(walk.falls)}</p> }
      <div class="choices">
        if walk.visitor.next() is some(next) {
          <button class="primary" on.click={game.start(next)}>"Next visitor"</button>
        }
        <button on.click={game.start(walk.visitor)}>"Once more"</button>
        <button on.click={game.go_upstairs()}>"Back upstairs"</button>
      </div>
    </section>
    <Doorstep
      pyramid={walk.pyramid}
      visitor={walk.visitor}
      label="{words.names(walk.pyramid.aboard())} at the open door"
    />
  </div>
}
