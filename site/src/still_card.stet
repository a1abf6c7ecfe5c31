// A tap scrolls its forecast into view, but the card keeps still, since the word has to be there
// for its second tap.
import page
import ./forecast { Forecast }

// The column that holds the card. On a touch screen, the page scrolls past it.
pub view CardColumn(children: view(), ...div) {<div class="card-column" ...>children()</div>}

// A word that's blocked has no forecast, so the grid shows what's in its way.
pub action reveal_tapped(forecast: Forecast?) {
  restart if running

  claim never uses Storage

  Window.scroll_into_view(if forecast is none { "puzzle" } else { "claims" })

  // A small phone can't show every claim at once.
  if forecast?.rulings.find_where(ruling => ruling is not none) is some(at) {
    Window.scroll_into_view("claim-{at}")
  }

  // The page scrolls as it's next drawn. In a window too short for the column to stick, that takes
  // the card along, so the page is put back.
  (card, whole) = (page.rect(".index-card"), page.rect("html") else return)
  await next_draw()
  if page.rect(".index-card")?.y != card?.y {
    Window.scroll("html", 0, (-whole.y).round().to_int() else panic("a position is finite"))
  }
}
