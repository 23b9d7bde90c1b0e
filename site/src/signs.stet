// The signs around the stage: where the troupe is, who is aboard, and how long the visitor has
// waited.
import ./art/figure { Head }
import ./rules/acrobats { Acrobat }
import ./rules/day { pose_asked }
import ./rules/house { doorway_count }
import ./rules/leeway { Leeway }
import ./rules/verdict { shape_of }
import ./rules/walk { Walk }
import ./words

pub view RoomSign(walk: Walk) {
  // These two keep the leeway from being found again until the shape or the room changes.
  live pyramid = walk.pyramid
  live room = walk.room()
  live leeway = Leeway.in_room(@room, @pyramid)
  count = doorway_count(walk.route())

  <section class="sign room-sign">
    <p class="overline">
      if walk.rooms_passed < count {
        "Doorway {walk.rooms_passed + 1} of {count}"
      } else {
        "Nearly there"
      }
    </p>
    <h2>{walk.room().title}</h2>
    if walk.caller is some(caller) and pose_asked(walk) is some(pose) {
      <p class="wish">"Caller {caller.number} wants " <strong>{words.the(pose.shape)}</strong></p>
    }
    <p class="hint">{words.advice(walk, @leeway)}</p>
    if walk.caller is not none and @room == :hall {
      <p class="present">"Now: {words.the(shape_of(@pyramid))}"</p>
    }
  </section>
}

pub view TroupeSign(walk: Walk) {
  live aboard = walk.pyramid.aboard()
  patience_ms = walk.patience_seconds() * 1000

  <section class="sign troupe-sign">
    <div>
      <p class="figures aboard">
        <strong>"{@aboard.size} aboard"</strong>" "<span>"{@aboard.sum(one => one.kilos)} kg"</span>
      </p>
      <Roster aboard={@aboard} sitting_out={walk.sitting_out}/>
      if not walk.sitting_out.is_empty() {
        <p class="sitting-out">{words.sitting_out(walk.sitting_out)}</p>
      }
    </div>
    <div class.late={not walk.is_in_time()}>
      <p class="figures" role="timer">
        <strong>{words.clock(walk.elapsed_ms)}</strong>" "
        <span>"of {words.clock(patience_ms)}"</span>
      </p>
      <progress
        aria-label="The visitor’s patience"
        max={patience_ms}
        value={max(patience_ms - walk.elapsed_ms, 0)}
      ></progress>
    </div>
  </section>
}

view Roster(aboard: [Acrobat], sitting_out: [Acrobat]) {
  <svg class="roster" viewBox="-17 -101 340 39" aria-hidden="true">
    for i, acrobat in Acrobat.all key i {
      has_fallen = not aboard.has(acrobat) and not sitting_out.has(acrobat)
      <g
        class="costume-{acrobat.name}"
        class.gone={has_fallen}
        class.resting={sitting_out.has(acrobat)}
        transform="translate({i * 34} 0)"
      >
        <Head acrobat={acrobat} mood={if has_fallen { :dazed } else { :proud }}/>
      </g>
    }
  </svg>
}

// News and a warning show together, and either matters more than a remark. The news is a log, so
// that a screen reader says each sentence just once.
pub view Commentary(news: [Text], warning: Text?, remark: Text?) {
  <div class="commentary">
    <div class="news" role="log" aria-live="polite">
      if not news.is_empty() {
        <p>
          for sentence in news { <span>"{sentence} "</span> }
        </p>
      }
    </div>
    <div class="remarks" role="status">
      if warning is some(text) {
        <p class="urgent">{text}</p>
      } else if news.is_empty() and remark is some(text) {
        <p>{text}</p>
      }
    </div>
  </div>
}
