// The table of contents, which shows how each chapter and begun appendix stands, and opens them.
import router
import widgets/dialog
import ./contents { Part, appendix_count }
import ./progress

pub view ContentsPage(current: Part, on.close) {
  fn open_an_appendix() {
    router.push(Part.appendix(1 + Random.below(appendix_count)).address())
    on.close()
  }

  <dialog.Dialog class="leaf" aria-label="Contents" on.close={on.close()}>
    <h2>"Contents"</h2>
    <ol>
      for part in progress.listed_parts() key part {
        <li>
          <a
            href={part.address()}
            aria-current={if part == current { "page" }}
            on.click={on.close()}
          >
            <span class="numeral small-caps">{part.heading()}</span>
            <span class="title">{part.title()}</span>
            <span class="standing" class.won={progress.best_in(part) is not none}>
              {standing(part)}
            </span>
          </a>
        </li>
      }
    </ol>
    <p>"There are {appendix_count.with_commas()} appendices. She stands by all of them."</p>
    <footer>
      <button on.click={open_an_appendix()}>"Open an appendix at random"</button>
      <button on.click={on.close()}>"Close"</button>
    </footer>
  </dialog.Dialog>
}

fn standing(part: Part) -> Text {
  if progress.best_in(part) is some(best) {
    // An appendix gets no star, since finding its par would mean inventing it again.
    star = if part is :chapter(_) and best <= part.open().puzzle.par() { "★ " } else { "" }
    return "{star}{best} footnotes"
  }

  if progress.changes_in(part).is_empty() { "disputed" } else { "in hand" }
}
