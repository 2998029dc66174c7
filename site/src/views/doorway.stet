// The crate in each doorway on its route, all to one scale.
import ../drawing/frame { Frame }
import ../rules/block { Axis, Block }
import ../rules/crate { Crate }
import ../rules/doors { Passage }
import ../rules/rect { Rect }
import ../words
import ./rectangle { Rectangle }

const picture_size = 140.0

fn centred(width: Int, height: Int, above_floor: Int = 0) -> Rect {
  Rect { x: -width / 2, y: above_floor, width, height }
}

fn silhouette(outside: Block, passage: Passage, trolley: Int) -> Rect {
  centred(
    outside.length(passage.pose.across),
    outside.length(passage.pose.up),
    above_floor: trolley,
  )
}

// The arrows point to the lid, which faces us or away when the crate goes lid first.
table arrows(up: Axis, across: Axis) -> Str {
  :height | _       => "↑↑"
  _       | :height => "⇉"
  _       | _       => "lid"
}

pub view Doorways(of: Crate) {
  live tightest = doors.tightest(of.passages)
  live extents = of.passages.flat_map(passage => {
    seen = silhouette(of.stack.outside, passage, of.trolley)
    [passage.door.width, passage.door.height, seen.width, seen.top()]
  })

  largest = @extents.max() else return
  fit = Frame(centred(largest, largest), picture_size, picture_size, 5.0)

  <ol class="doorways" aria-label="The journey">
    for passage in of.passages key passage.door.id {
      <li class="is-{passage.verdict().name}">
        <Doorway
          passage={passage}
          seen={silhouette(of.stack.outside, passage, of.trolley)}
          fit={fit}
        />
        <b>{passage.door.title()}</b>
        if passage.door.depth is some(depth) { <span>"{words.mm(depth)} deep"</span> }
        <strong>{words.clearance(passage)}</strong>
        <small>{passage.pose.label}</small>
        if @tightest?.door.id == passage.door.id { <mark>"Tightest"</mark> }
      </li>
    }
  </ol>
}

view Doorway(passage: Passage, seen: Rect, fit: Frame) {
  at = fit.place(seen)

  <svg viewBox="0 0 {picture_size} {picture_size}" aria-hidden="true">
    <Rectangle class="opening" at={fit.place(centred(passage.door.width, passage.door.height))}/>
    <Rectangle class="trolley" at={fit.place(centred(seen.width * 3 / 4, seen.y))}/>
    <Rectangle class="facet paint-pine" at={at}/>
    <Rectangle class="jamb" at={fit.place(centred(passage.door.width, passage.door.height))}/>
    <text x={at.middle_x()} y={at.middle_y() + 4.0}>
      {arrows(passage.pose.up, passage.pose.across)}
    </text>
  </svg>
}
