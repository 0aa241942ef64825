import icons { Icon }
import site
import widgets/shortcuts
import widgets/toasts
import widgets/tooltips
import ./commands
import ./filter_bar { FilterBar }
import ./guidance { Guidance }
import ./handbook { Handbook }
import ./hunt_sheet { HuntSheet }
import ./hunting
import ./memo_pad { MemoPad }
import ./personnel_file { PersonnelFile }
import ./share_dialog { ShareDialog }
import ./stage { Stage }

const config = site.Config { base: "./" }

view Page() {
  var listener = shortcuts.Listener()

  <div
    class="office dark"
    on.keydown={if @listener.press(event, commands.all) is some(order) { commands.run(order) }}
  >
    <header>
      <h1>"All Staff Tuck In"</h1>
      <p>"100,000 employees, revolving as one"</p>
      <Menu/>
    </header>
    <main><Guidance/><Stage/><FilterBar/></main>
    <aside>
      if hunting.current is some(search) { <HuntSheet search={search}/> } else { <MemoPad/> }
      <PersonnelFile/>
    </aside>
    <toasts.ToastList/>
    <tooltips.Tooltips/>
  </div>
}

view Menu() {
  var is_reading_handbook = false
  var is_sharing = false

  <div class="menu">
    <button class="ghost" on.click={@is_reading_handbook = true}>
      <Icon name={icons.book_open}/>"Handbook"
    </button>
    <button class="ghost" on.click={hunting.start_practice()}>
      <Icon name={icons.search}/>"Practice hunt"
    </button>
    if hunting.is_on {
      <button class="ghost" on.click={hunting.leave()}>
        <Icon name={icons.brush}/>"Back to my wall"
      </button>
    } else {
      <button class="primary" on.click={@is_sharing = true}>
        <Icon name={icons.send}/>"Hide it for a friend"
      </button>
    }
  </div>
  if @is_reading_handbook { <Handbook on.close={@is_reading_handbook = false}/> }
  if @is_sharing { <ShareDialog on.close={@is_sharing = false}/> }
}
