// The album of patterns, and the scores that go with it.
import ./game
import ./leaf { Pattern }
import ./portrait { Portrait, Silhouette }

live album = game.garden.album

pub view Scores() {
  <dl class="scores">
    <div><dt>"Day"</dt><dd>{game.garden.day.with_commas()}</dd></div>
    <div data-tip="New leaves in a row that had both colors">
      <dt>"Streak"</dt><dd>"{@album.streak}"</dd>
    </div>
    <div><dt>"Best"</dt><dd>"{@album.best_streak}"</dd></div>
    <div>
      <dt><a href="#album">"Album"</a></dt><dd>"{@album.entries.size}/{Pattern.all.size}"</dd>
    </div>
  </dl>
}

pub view AlbumPage() {
  <section id="album" class="album" aria-label="Album">
    <header>
      <h2>"Album"</h2>
      <p>"The first leaf that you grow of each pattern is remembered here."</p>
    </header>
    <ul>
      for pattern in Pattern.all {
        entry = @album.entry(pattern)
        <li class.prize={pattern == :half_moon and entry is not none}>
          if entry is some(found) { <Portrait leaf={found.first}/> } else { <Silhouette/> }
          <h3>{pattern.title}</h3>
          <p>{pattern.description}</p>
          <p class="tally">
            if entry is some(found) {
              "{found.count} grown, first on day {found.day}"
            } else {
              "Not grown yet"
            }
          </p>
        </li>
      }
    </ul>
  </section>
}
