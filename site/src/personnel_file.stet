// The file of whoever is being pointed at.
import browser
import ./office
import ./paint/figure
import ./paint/glaze
import ./paint/sheet
import ./rules/personnel
import ./rules/spin
import ./viewer

const portrait_size = 192

live person = office.staff.at(viewer.subject)
live is_tucking = not @person.is_done(office.now)
live speed = spin.turns_per_minute(@person.speed(office.now))
live inertia = spin.inertia_in_si(@person.inertia(office.now))

// This is worked out afresh from the speed and the arms, so that anyone can watch it stay put.
live momentum = spin.momentum_in_si(@person.speed(office.now) * @person.inertia(office.now))

fn animate_portrait(canvas: HTMLCanvasElement) {
  pen = sheet.pen_of(canvas)
  loop {
    facing = @person.facing(office.now)
    pen.fill_style = glaze.tile(facing, 0).css()
    pen.fill_rect(0, 0, portrait_size, portrait_size)
    figure.draw_body(pen, F64(portrait_size), @person, office.now)
    figure.draw_head(pen, F64(portrait_size), figure.head_of(viewer.subject), facing)
    _ = await Window.next_frame()
  }
}

pub view PersonnelFile() {
  <section class="paper light" aria-label="Personnel file">
    <h2>"Employee {(viewer.subject + 1).with_commas()}"</h2>
    <div class="identity">
      <canvas
        width={portrait_size}
        height={portrait_size}
        aria-hidden="true"
        on.mount={await animate_portrait(element)}
      ></canvas>
      <hgroup>
        <h3>{personnel.name(viewer.subject)}</h3>
        <p>{personnel.job_title(viewer.subject)}</p>
      </hgroup>
    </div>
    <dl>
      <dt>"Load"</dt>
      <dd>"2 {@person.load.label}, {(F64(2 * @person.load.grams) / 1000.0).to_fixed(1)} kg"</dd>
      <dt>"Speed"</dt>
      <dd class.tucking={@is_tucking}>"{@speed.to_fixed(2)} rpm"</dd>
      <dt>"Inertia"</dt>
      <dd class.tucking={@is_tucking}>"{@inertia.to_fixed(2)} kg·m²"</dd>
      <dt>"Momentum"</dt>
      <dd>"{@momentum.to_fixed(3)} kg·m²/s"</dd>
      <dt>"Memos"</dt>
      <dd>{Int(@person.memos).with_commas()}</dd>
    </dl>
    <p class="typed review">{personnel.review(viewer.subject, @person.load)}</p>
  </section>
}
