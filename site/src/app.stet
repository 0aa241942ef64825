import icons { Icon }
import widgets/shortcuts
import widgets/tooltips
import ./commands
import ./filter_bar { FilterBar }
import ./guidance { Guidance }
import ./handbook { Handbook }
import ./memo_pad { MemoPad }
import ./personnel_file { PersonnelFile }
import ./stage { Stage }

view Page() {
  var listener = shortcuts.Listener()
  var is_reading_handbook = false

  <div
    class="office dark"
    on.keydown={if @listener.press(event, commands.all) is some(order) { commands.run(order) }}
  >
    <header>
      <h1>"All Staff Tuck In"</h1>
      <p>"100,000 employees, revolving as one"</p>
      <nav>
        <button class="ghost" on.click={@is_reading_handbook = true}>
          <Icon name={icons.book_open}/>"Handbook"
        </button>
      </nav>
    </header>
    <main><Guidance/><Stage/><FilterBar/></main>
    <aside><MemoPad/><PersonnelFile/></aside>
    if @is_reading_handbook { <Handbook on.close={@is_reading_handbook = false}/> }
    <tooltips.Tooltips/>
  </div>
}
