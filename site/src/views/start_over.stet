// Goes back to January 1, in this market or another.
import icons { Icon }
import widgets/dialog
import ../session
import ../year { Seed }

pub view StartOver() {
  var is_asking = false

  fn ask() {
    session.pause()
    @is_asking = true
  }

  <button class="ghost icon" aria-label="Start over" data-tip="Start over" on.click={ask()}>
    <Icon name={icons.rotate_ccw}/>
  </button>
  if @is_asking { <Question on.close={@is_asking = false}/> }
}

view Question(on.close) {
  var number: Seed? = session.seed

  fn restart() {
    session.start_over(@number else return)
    on.close()
  }

  <dialog.Dialog aria-label="Start over" on.close={on.close()}>
    <form on.submit={restart()}>
      <h2>"Go back to January 1?"</h2>
      <p>"This year's results will be lost. Your policy stays as it is now."</p>
      <label>
        "Market number"
        <input inputmode="numeric" aria-label="Market number" value={edit @number}/>
        <small>"From 1 to 9999. The same number always brings the same jobs and people."</small>
      </label>
      <footer>
        <button type="button" on.click={on.close()}>"Cancel"</button>
        <button class="primary" disabled={@number is none}>"Restart the year"</button>
      </footer>
    </form>
  </dialog.Dialog>
}
