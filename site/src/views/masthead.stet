import icons { Icon }
import ../dialogs
import ../store/history

pub view Masthead() {
  <header class="masthead">
    <span class="logo"><Icon name={icons.flame}/>"Fair Streaks"</span>
    <button
      class="ghost icon"
      aria-label="Undo the last change"
      data-tip="Undo"
      disabled={not history.can_undo}
      on.click={history.undo_change()}
    >
      <Icon name={icons.undo_2}/>
    </button>
    <button
      class="ghost icon"
      aria-label="Redo"
      data-tip="Redo"
      disabled={not history.can_redo}
      on.click={history.redo_change()}
    >
      <Icon name={icons.redo_2}/>
    </button>
    <button
      class="ghost icon"
      aria-label="Help"
      data-tip="How streaks work"
      on.click={dialogs.open(:help)}
    >
      <Icon name={icons.circle_question_mark}/>
    </button>
    <button class="primary" aria-label="New habit" on.click={dialogs.open(:new_habit)}>
      <Icon name={icons.plus}/><span class="wide-only">"New habit"</span>
    </button>
  </header>
}
