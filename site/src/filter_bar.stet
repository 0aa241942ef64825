// The buttons that filter the wall by what the staff are holding.
import browser
import icons { Icon }
import ./hunting
import ./paint/props
import ./paint/sheet
import ./rules/ledger { Group }
import ./rules/loads { Load }
import ./rules/spin
import ./viewer

pub view FilterBar() {
  <div class="filters" role="group" aria-label="Filter by load">
    <Filter group={:all_staff} label="Show everyone">
      <span class="picture"><Icon name={icons.users}/></span>
      <b>"Everyone"</b>
      <small>"or filter by:"</small>
    </Filter>
    for load in Load.all {
      <Filter group={:holders(load)} label="Show only {load.label}">
        <LoadPicture load={load}/>
        <Outcome load={load}/>
        <b>{load.short_label}</b>
        <small>"gain {spin.degrees_gained(load, 1).to_fixed(0)}°"</small>
      </Filter>
    }
  </div>
}

view Filter(group: Group, label: Str, children: view()) {
  <button
    class="plain"
    aria-label={label}
    aria-pressed={viewer.filter == group}
    on.click={hunting.show_only(group)}
  >
    children()
  </button>
}

view LoadPicture(load: Load) {
  <canvas
    class="picture"
    width="96"
    height="96"
    aria-hidden="true"
    on.mount={props.draw_icon(sheet.pen_of(element), load)}
  ></canvas>
}

// Marks the loads that a hunter is done with.
view Outcome(load: Load) {
  search = hunting.current else return

  if search.found.has(load) {
    <span class="outcome found"><Icon name={icons.check}/></span>
  } else if search.audited.has(load) and not search.hidden.has(load) {
    <span class="outcome"><Icon name={icons.x}/></span>
  }
}
