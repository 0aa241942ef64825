import ./filter_bar { FilterBar }
import ./memo_pad { MemoPad }
import ./personnel_file { PersonnelFile }
import ./stage { Stage }

view Page() {
  <div class="office dark">
    <header>
      <h1>"All Staff Tuck In"</h1>
      <p>"100,000 employees, revolving as one"</p>
    </header>
    <main><Stage/><FilterBar/></main>
    <aside><MemoPad/><PersonnelFile/></aside>
  </div>
}
