// A small print of one group's picture.
import ./rules/inks { Color }
import ./rules/ledger { Group, Ledger }
import ./rules/loads { Load }
import ./rules/seating { pod_columns, pod_rows }

// The grays are for counts that aren't an ink. With two, a piled-on stamp keeps both of its tones.
const single_gray: Literal = "#d5d0c4"
const pile_gray: Literal = "#8a8478"

const palette = Color.all.map(color => color.print) + [single_gray, pile_gray]

pub view Thumbnail(pictures: Ledger, load: Load) {
  <figure>
    <Print
      pictures={pictures}
      group={:holders(load)}
      label="The picture that the {load.label} keep"
    />
    <figcaption>{load.short_label}</figcaption>
  </figure>
}

pub view Print(pictures: Ledger, group: Group, label: Str) {
  shades = pictures.layer(group).map(memos => shade_of(memos, group))

  <svg viewBox="0 0 {pod_columns} {pod_rows}" role="img" aria-label={label}>
    for shade in palette { <path fill={shade} d={path_of(shades, shade)}/> }
  </svg>
}

pub view MissingThumbnail() {
  <figure>
    <div aria-hidden="true">"?"</div>
    <figcaption>"Not found"</figcaption>
  </figure>
}

fn shade_of(memos: u16, group: Group) -> Literal? {
  if memos == 0 { return none }
  if inks.color_with(memos, group) is some(color) { return color.print }
  if memos == 1 { single_gray } else { pile_gray }
}

// Each run of pods in a row is one rectangle, so that a filled wall makes a short path.
fn path_of(shades: [Literal?], shade: Literal) -> Text {
  var path = "", length = 0
  for pod, it in shades {
    if it != shade { continue }
    length += 1
    end = pod % pod_columns + 1
    if end < pod_columns and shades[pod + 1] == shade { continue }
    path.add("M{end - length} {pod / pod_columns}h{length}v1h-{length}z")
    length = 0
  }

  path
}
