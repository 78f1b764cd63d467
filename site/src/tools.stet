// The buttons beside the bench.
import icons { Icon }
import ./workshop

pub view Tools() {
  <div class="tools">
    <div class="history">
      <button class="ghost small" disabled={not workshop.can_undo} on.click={workshop.undo()}>
        <Icon name={icons.undo_2}/>"Undo"
      </button>
      <button class="ghost small" disabled={not workshop.can_redo} on.click={workshop.redo()}>
        <Icon name={icons.redo_2}/>"Redo"
      </button>
      <button class="ghost small" disabled={workshop.is_uncarved} on.click={workshop.start_over()}>
        "Fresh bar"
      </button>
    </div>
  </div>
}
