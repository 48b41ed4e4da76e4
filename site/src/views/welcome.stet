// What a newcomer sees.
import ../dialogs
import ../store

pub view ExampleNotice() {
  <aside aria-label="Example">
    <p>
      <strong>"These are example habits. "</strong>
      "Try filling in a day that Stretch missed, and watch its streak mend."
    </p>
    <button on.click={store.clear_example()}>"Clear the example"</button>
  </aside>
}

pub view Welcome() {
  <section>
    <h1>"What would you like to keep up?"</h1>
    <p>
      "Do it daily, on set days or a few times a week. Change your mind or take a vacation, and your streak will still be there."
    </p>
    <button class="primary" on.click={dialogs.open(:new_habit)}>"Add your first habit"</button>
  </section>
}
