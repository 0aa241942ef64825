// What a hunter has found so far.
import ./hunting
import ./rules/hunt { Hunt }
import ./thumbnail { MissingThumbnail, Thumbnail }

pub view HuntSheet(search: Hunt) {
  <section class="paper light" aria-label="Hunt">
    <h2>
      if search.is_over() { "Case closed" } else { "Internal inquiry" }
    </h2>
    <p class="typed finding">
      if search.is_over() {
        {hunt.appraisal(search.wasted_audits())}
      } else {
        "Staff are hiding {search.hidden.size.with_noun("picture", "pictures")}. "
        "Each filter you try is an audit, so use few. Anyone whose file shows no memos is in on it."
      }
    </p>
    <div class="thumbnails">
      for load in search.found { <Thumbnail pictures={search.pictures} load={load}/> }
      for _ in search.found.size..search.hidden.size { <MissingThumbnail/> }
    </div>
    <p class="score">
      <b>"{search.found.size} of {search.hidden.size} found"</b>
      ", in {search.audited.size.with_noun("audit", "audits")}"
    </p>
    if search.is_over() {
      <button class="primary" on.click={hunting.leave()}>"Hide some of your own"</button>
    }
  </section>
}
