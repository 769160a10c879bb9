// The breaks, and the claims that they leave on paper.
import ../desk
import ../drawing/ghosts
import ../drawing/shapes { Stretch }
import ../stage

pub view PaperTrail(in_sight: [Stretch]) {
  live claims = in_sight.filter(stretch => stretch.standing == :on_paper)

  <g class="paper-trail">
    // What showed of a dash between two words would look like a dot.
    if not @claims.is_empty() {
      <g mask="url(#clear-of-labels)">
        // A mask reaches as far as its group does, and a level line alone has no height.
        <rect width="100%" height="100%" fill="none"/>
        for stretch in @claims key (stretch.person, stretch.first) {
          <path class="claim" d={ghosts.claim_line(stretch, stage.layout, stage.line)}/>
        }
      </g>
    }
    for event in desk.opened.events {
      if not shapes.is_bend_in_sight(event.stop, stage.line) { continue }
      tear = ghosts.tear(event, stage.layout, stage.line) else continue
      for at, path in tear.lines key at { <path d={path}/> }
      <g
        class="tear"
        class.follows={event.verdict.is_flagged}
        transform="translate({tear.x} {tear.y})"
      >
        <circle r={if event.verdict.is_flagged { 6.5 } else { 10.0 }}/>
        <path class="cross" d={if event.verdict.is_flagged { small_cross } else { cross }}/>
      </g>
    }
  </g>
}

const cross = "M-4 -4L4 4M4 -4L-4 4"
const small_cross = "M-2.5 -2.5L2.5 2.5M2.5 -2.5L-2.5 2.5"
