// What a newcomer sees.
import ../dialogs
import ../now
import ../rules/habits { Label }
import ../rules/schedules { Rhythm, Schedule }
import ../store
import ../wording
import ./clearing { clear_or_ask }
import ./emblem { Emblem }

data Idea { label: Label, rhythm: Rhythm }

const ideas: List<Idea> = [
  Idea { label: Label { name: "Stretch", symbol: :stretch }, rhythm: :daily },
  Idea { label: Label { name: "Swim", symbol: :swim, color: :blue }, rhythm: :weekly(3) },
  Idea { label: Label { name: "Call home", symbol: :phone, color: :pink }, rhythm: :on_days([7]) },
]

pub view ExampleNotice() {
  <aside aria-label="Example">
    <p>
      <strong>"These are example habits. "</strong>
      "Try filling in a day that Stretch missed, and watch its streak mend."
    </p>
    <button on.click={clear_or_ask()}>"Clear the example"</button>
  </aside>
}

pub view Welcome() {
  <section>
    <h1>"What would you like to keep up?"</h1>
    <p>
      "Do it daily, on set days or a few times a week. Change your mind or take a vacation, and your streak will still be there."
    </p>
    <button class="primary" on.click={dialogs.open(:new_habit)}>"Add your first habit"</button>
    <div class="ideas" role="group" aria-label="Ideas">
      <p>"Or start with one of these."</p>
      for idea in ideas key idea.label.name {
        <button
          class="plain idea tint-{idea.label.color.name}"
          aria-label="Start with {idea.label.name}"
          on.click={store.add_habit(idea.label, Schedule(idea.rhythm))}
        >
          <Emblem symbol={idea.label.symbol}/>
          <span class="words">
            <strong>{idea.label.name}</strong><small>{wording.rhythm_text(idea.rhythm)}</small>
          </span>
        </button>
      }
    </div>
  </section>
}
