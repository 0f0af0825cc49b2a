// The dialog that says that the saved game couldn't be read. Only a choice closes it.
import widgets/dialog

import ../saves

pub view LostSave() {
  <dialog.AlertDialog
    class="lost-save light"
    aria-labelledby="lost-save-title"
    aria-describedby="lost-save-choices"
    on.close={}
  >
    <h2 id="lost-save-title" tabindex="-1" autofocus>"The saved game couldn't be read"</h2>
    <p id="lost-save-choices">
      if saves.latest_fifth_year is some(year) {
        "You can go on from Spring {year}, the latest fifth year that was kept, or start afresh in 1880. "
        "Either replaces the saved game, and starting afresh also erases every year to go back to."
      } else {
        "There's no fifth year to go on from. Starting afresh in 1880 replaces the saved game."
      }
    </p>
    <footer>
      <button
        class.primary={saves.latest_fifth_year is none}
        on.click={saves.replace_lost_save(none)}
      >
        "Start afresh"
      </button>
      if saves.latest_fifth_year is some(year) {
        <button class="primary" on.click={saves.replace_lost_save(year)}>
          "Go on from {year}"
        </button>
      }
    </footer>
  </dialog.AlertDialog>
}
