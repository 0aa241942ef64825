// A small print of one load's picture.
import ./rules/ledger { Ledger }
import ./rules/loads { Load }
import ./rules/seating { pod_columns, pod_rows }

pub view Thumbnail(pictures: Ledger, load: Load) {
  <figure>
    <svg
      viewBox="0 0 {pod_columns} {pod_rows}"
      role="img"
      aria-label="The picture that the {load.label} keep"
    >
      <path fill="#8db9e8" d={path_of(pictures.layer(:holders(load)), 1)}/>
      <path fill="#3f5f9a" d={path_of(pictures.layer(:holders(load)), 2)}/>
    </svg>
    <figcaption>{load.short_label}</figcaption>
  </figure>
}

pub view MissingThumbnail() {
  <figure>
    <div aria-hidden="true">"?"</div>
    <figcaption>"Not found"</figcaption>
  </figure>
}

fn path_of(layer: [u16], least_memos: Int) -> Text {
  var path = ""
  for pod, memos in layer {
    if memos >= least_memos { path.add("M{pod % pod_columns} {pod / pod_columns}h1v1h-1z") }
  }

  path
}
