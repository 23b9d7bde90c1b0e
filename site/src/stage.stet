// The picture of the walk, as the camera that follows the troupe sees it.
import ./art/figure { Mood }
import ./art/troupe { Troupe }
import ./rules/acrobats { Acrobat }
import ./rules/walk { Walk }

fn moods(walk: Walk) -> Map<Acrobat, Mood> {
  Map.of(
    walk.pyramid.aboard().filter(one => walk.strain.is_trembling(one)),
    one => (one, Mood.straining),
  )
}

pub view Stage(walk: Walk) {
  live stride = (F64(walk.elapsed_ms) / 70.0).sin() * min(walk.gait.pace() * 12.0, 7.0)

  <svg class="scene" viewBox="-330 -540 660 660" role="img" aria-label="The pyramid">
    <Troupe pyramid={walk.pyramid} stance={walk.gait.stance} moods={moods(walk)} stride={@stride}/>
  </svg>
}
