// How the calendar came about, one pick or trade at a time.
import icons { Icon }
import ../rules/division { Stay }
import ../rules/fairness { Move }
import ../rules/plans { Plan }
import ../rules/trading { Step }
import ../rules/wishes { full_points }
import ./replay_pictures { PointsChart, YearMap }
import ./wording { first_to_last_night, names_of }

pub view Replay(plan: Plan, steps: List<Step>) {
  <header class="sheet-header">
    <hgroup>
      <h2>"How the year was divided"</h2>
      <p class="summary">{summary(plan, steps)}</p>
      if not plan.agreed.is_empty() { <p class="agreements">{agreements(plan, steps)}</p> }
    </hgroup>
  </header>
  if not steps.is_empty() { <Player plan={plan} steps={steps} key={steps.size}/> }
}

view Player(plan: Plan, steps: List<Step>) {
  var at: Int = steps.size - 1
  live is_at_end = @at == steps.size - 1

  // Picks go by quickly, since the trades are what's worth reading.
  action play() {
    skip if running

    if @is_at_end { @at = 0 }
    while not @is_at_end {
      await sleep(if steps[@at].is_trade() { 1500ms } else { 150ms })
      @at += 1
    }
  }

  fn go_to(position: Int) {
    play.stop()
    @at = position
  }

  step = steps.get(@at) else return
  (title, story) = caption(plan, step)

  // A stay that was agreed afterward is marked once it has reached its place for good.
  agreed = plan.agreed.filter(stay => steps[@at..].all(later => later.stays.has(stay)))

  <div class="controls no-print">
    <button class="primary" on.click={if play.running { play.stop() } else { play() }}>
      if play.running { <Icon name={icons.pause}/>"Pause" } else { <Icon name={icons.play}/>"Play" }
    </button>
    <button
      class="ghost icon"
      aria-label="Previous step"
      disabled={@at == 0}
      on.click={go_to(@at - 1)}
    >
      <Icon name={icons.chevron_left}/>
    </button>
    <input
      type="range"
      aria-label="Step"
      min="0"
      max={steps.size - 1}
      value={@at}
      on.input={go_to(value)}
    />
    <button
      class="ghost icon"
      aria-label="Next step"
      disabled={@is_at_end}
      on.click={go_to(@at + 1)}
    >
      <Icon name={icons.chevron_right}/>
    </button>
  </div>
  <p class="story" role="status">
    <small>"Step {@at + 1} of {steps.size}: {title}"</small>
    <span>{story}</span>
  </p>
  <div class="pictures">
    <YearMap plan={plan} step={step} agreed={agreed}/>
    <PointsChart plan={plan} steps={steps} at={@at}/>
  </div>
  if not plan.agreed.is_empty() {
    <p class="key">
      <Icon name={icons.lock}/>"A padlock marks an agreed stay, once it's in its place."
    </p>
  }
  <ul class="scores">
    for index, household in plan.households {
      points = step.points.get(index) else continue
      <li class="color-{household.color.name}">
        <span class="dot"></span>"{household.name} "<b>{points.with_commas()}</b>
      </li>
    }
  </ul>
}

fn summary(plan: Plan, steps: [Step]) -> Text {
  last = steps.last() else return "No stay fits anyone's wishes yet, so there's nothing to divide."
  if last.kind() == :agreed_stays {
    return "No other stay fits anyone's wishes around the agreed ones."
  }

  picking = "The households took turns to pick free stays, the worst off first."
  first_trade = steps.find_where(step => step.is_trade())
    else return "{picking} No trade was found that would improve on that."

  // The first step is never a trade, since there's nothing yet to trade.
  (before, after) = (worst_points(plan, steps[first_trade - 1]), worst_points(plan, last))
  trades = steps.count(step => step.is_trade()).with_noun("trade", "trades")
  "{picking} That left the worst-off household with {before.with_noun("point", "points")}. After {trades}, the worst off has {after.with_commas()}."
}

fn agreements(plan: Plan, steps: [Step]) -> Text {
  before = if steps.first() is some(first) and first.kind() == :agreed_stays {
    first.stays.size
  } else {
    0
  }

  after = plan.agreed.size - before
  var sentences = List<Text>()
  if before > 0 {
    sentences.push("The year was divided around {before.with_noun("agreed stay", "agreed stays")}.")
  }

  if after > 0 {
    sentences.push(
      "{after.with_noun("stay was", "stays were")} agreed afterward, which changed nothing."
    )
  }

  sentences.join(" ")
}

// What a step is called, and its story.
fn caption(plan: Plan, step: Step) -> (Str, Text) {
  match step.kind() {
    :agreed_stays =>
      ("what was agreed", "The agreed stays were set down first, and no trade can touch them.")
    :pick => ("a pick", story_of_moves(plan, step.moves))
    :swap => ("a swap", story_of_swap(plan, step.moves))
    :other_trade => ("a trade", story_of_moves(plan, step.moves))
  }
}

fn story_of_moves(plan: Plan, moves: [Move]) -> Text {
  moves.map(move => told(plan, move)).join(" ")
}

fn story_of_swap(plan: Plan, moves: [Move]) -> Text {
  taken = moves.map(move => move.taken)
  swappers = names_of(plan, taken.map(stay => stay.household))
  "{swappers} swapped stays. {taken.map(stay => went_to(plan, stay)).join(", and ")}."
}

fn worst_points(plan: Plan, step: Step) -> Int {
  var worst = full_points
  for index, household in plan.households {
    if plan.wants_an_open_night(household) { worst = min(worst, step.points[index]) }
  }

  worst
}

fn went_to(plan: Plan, stay: Stay) -> Text {
  "{first_to_last_night(plan.year, stay.span())} went to {plan.households[stay.household].name}"
}

fn told(plan: Plan, move: Move) -> Text {
  taken = move.taken
  var givers = List<Int>()
  for stay in move.gone {
    if stay.household != taken.household and not givers.has(stay.household) {
      givers.push(stay.household)
    }
  }

  given = went_to(plan, taken)
  var story = if givers.is_empty() {
    "{given}."
  } else {
    "{given}, and {names_of(plan, givers)} made way."
  }

  for stay in move.moved_over() {
    nights = first_to_last_night(plan.year, stay.span())
    story.add(" {plan.households[stay.household].name} moved to {nights}.")
  }

  story
}
