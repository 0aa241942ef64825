// A small print of one group's picture.
import ./rules/inks
import ./rules/ledger { Group, Ledger }
import ./rules/loads { Load }
import ./rules/seating { pod_columns, pod_rows }

// The grays are for counts that aren't an ink. With two, a piled-on stamp keeps both of its tones.
table Shade | color: Literal {
  routine   | "#8db9e8"
  urgent    | "#2f4b85"
  final     | "#d9482f"
  single    | "#d5d0c4"
  pile      | "#8a8478"
}

pub view Thumbnail(pictures: Ledger, load: Load) {
  <figure>
    <Print
      pictures={pictures}
      group={:holders(load)}
      label="The picture that the {load.label} keep"
    />
    <figcaption>{load.short_label}</figcaption>
  </figure>
}

pub view Print(pictures: Ledger, group: Group, label: Str) {
  shades = pictures.layer(group).map(memos => shade_of(memos, group))

  <svg viewBox="0 0 {pod_columns} {pod_rows}" role="img" aria-label={label}>
    for shade in Shade.all { <path fill={shade.color} d={path_of(shades, shade)}/> }
  </svg>
}

pub view MissingThumbnail() {
  <figure>
    <div aria-hidden="true">"?"</div>
    <figcaption>"Not found"</figcaption>
  </figure>
}

fn shade_of(memos: u16, group: Group) -> Shade? {
  if memos == 0 { return none }
  match inks.color_with(memos, group) {
    some(:routine) => :routine
    some(:urgent) => :urgent
    some(:final) => :final
    else => if memos == 1 { :single } else { :pile }
  }
}

// Each run of pods in a row is one rectangle, so that a filled wall makes a short path.
fn path_of(shades: [Shade?], shade: Shade) -> Text {
  var path = "", length = 0
  for pod, it in shades {
    if it != shade { continue }
    length += 1
    end = pod % pod_columns + 1
    if end < pod_columns and shades[pod + 1] == shade { continue }
    path.add("M{end - length} {pod / pod_columns}h{length}v1h-{length}z")
    length = 0
  }

  path
}
