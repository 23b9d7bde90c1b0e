// The last screen, where the visitor sees who has come to the door.
import icons { Icon }
import ./art/doorstep { Doorstep }
import ./game
import ./press_guard { Guarded, press_guard }
import ./rules/caller { Caller }
import ./rules/day { has_pleased, pleased_so_far }
import ./rules/verdict { shape_of }
import ./rules/walk { Walk }
import ./words

table Choice    | label: Str       | is_primary: Bool {
  next_caller   | "Next caller"    | true
  same_day      | "Same day again" | true
  another_day   | "Another day"    | false
  next_visitor  | "Next visitor"   | true
  once_more     | "Once more"      | false
  back_upstairs | "Back upstairs"  | false
}

fn choices(walk: Walk) -> List<Choice> {
  if has_pleased(walk) { return [:next_caller, :back_upstairs] }
  if walk.caller is not none { return [:same_day, :another_day, :back_upstairs] }
  if walk.visitor.next() is none { return [:once_more, :back_upstairs] }
  [:next_visitor, :once_more, :back_upstairs]
}

fn choose(choice: Choice, walk: Walk) {
  match choice {
    :next_caller => game.start_next_call()
    :same_day | :once_more => game.start_over()
    :another_day => if walk.caller is some(caller) { game.start_another_day(caller.day) }
    :next_visitor => if walk.visitor.next() is some(next) { game.start(next) }
    :back_upstairs => game.go_upstairs()
  }
}

pub view Finale(walk: Walk) {
  live guard = press_guard()

  <Guarded class="bill" guard={@guard}>
    <section class="poster">
      <PosterStory walk={walk}/>
      if walk.caller is some(caller) { <Outcome walk={walk} caller={caller}/> }
      <div class="choices">
        for choice in choices(walk) {
          <button
            class.primary={choice.is_primary}
            aria-disabled={not @guard.is_ready}
            on.click={if @guard.allows(event) { choose(choice, walk) }}
          >
            {choice.label}
          </button>
        }
      </div>
    </section>
    <Doorstep
      pyramid={walk.pyramid}
      visitor={walk.visitor}
      label="{words.names(walk.pyramid.aboard())} at the open door"
    />
  </Guarded>
}

// The part of the poster that scrolls.
view PosterStory(walk: Walk) {
  live shape = shape_of(walk.pyramid)
  live score = walk.score()

  <div class="story">
    <hgroup>
      <p class="overline">"{walk.visitor.title} beholds"</p>
      <h1 tabindex="-1" autofocus>{@shape.title}</h1>
      <p class="tally">"{@score.aboard} of 10 aboard, in {words.clock(@score.ms)}"</p>
      if game.is_new_best { <p class="overline">"Your best yet"</p> }
    </hgroup>
    <blockquote>
      "“{words.greeting(walk.visitor, walk.missed())} {words.review(@shape)}”"
    </blockquote>
    <Demands walk={walk}/>
    if not walk.falls.is_empty() { <p class="lost">{words.left_behind(walk.falls)}</p> }
    if not walk.sitting_out.is_empty() {
      <p class="sitting-out">{words.sitting_out(walk.sitting_out)}</p>
    }
  </div>
}

// A caller's demands are ticked off, and a visitor's are shown as stars.
view Demands(walk: Walk) {
  (met_word, met_icon, missed_icon) = if walk.caller is none {
    ("Won", icons.star, icons.star)
  } else {
    ("Met", icons.circle_check, icons.circle_x)
  }

  <ul class={if walk.caller is none { "stars" } else { "demands" }}>
    for i, demand in walk.demands() key i {
      is_met = walk.meets(demand)
      <li class.earned={is_met}>
        <Icon name={if is_met { met_icon } else { missed_icon }}/>
        <span class="sr-only">"{if is_met { met_word } else { "Missed" }}: "</span>
        {words.demand(demand)}
      </li>
    }
  </ul>
}

view Outcome(walk: Walk, caller: Caller) {
  <p class="outcome">
    <strong>
      if has_pleased(walk) {
        "{walk.visitor.title} is pleased. "
      } else {
        "{walk.visitor.title} is disappointed, and the day is over. "
      }
    </strong>
    "Day {caller.day}: {pleased_so_far(walk)} pleased so far."
  </p>
}
