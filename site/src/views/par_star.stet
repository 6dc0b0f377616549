import ../game
import ../story/stagings { Staging }

// The star that a staging gets once its par is met. It's a medal, so that it isn't taken for the
// plain star that marks a breakthrough and its memories.
pub view ParStar(staging: Staging) {
  if game.book.has_met_par(staging) {
    <span class="par-star" role="img" aria-label="Par met">"★"</span>
  }
}
