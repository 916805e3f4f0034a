// The controls that help to choose attachment points.
import icons { Icon }
import ../rules/design { Link }
import ../state/advisor

pub view Hints() {
  <section class="hints">
    <button class="primary" aria-busy={advisor.suggest.running} on.click={advisor.suggest()}>
      <Icon name={icons.wand_sparkles}/>"Suggest points"
    </button>
    <div class="row">
      <span>"Map good spots for"</span>
      <div class="segmented end" role="group" aria-label="Map good spots">
        for link in Link.all {
          <button
            aria-label="Map point {link.letter}"
            aria-pressed={advisor.mapped == link}
            on.click={advisor.toggle_map(link)}
          >
            {link.letter}
          </button>
        }
      </div>
    </div>
    if advisor.mapped is some(link) {
      <small class="legend muted">
        if advisor.is_map_done and advisor.dots.is_empty() {
          "No spot works for {link.letter}. Move point {link.other().letter}, or a pose."
        } else {
          "Drag {link.letter} to a large green dot for a clean design. A small amber one has warnings."
        }
      </small>
    }
  </section>
}
