// A candidate's way through an opening, with a tile for each assessment.
import icons { Icon }
import locale
import ../../src/counting { Standing }
import ../../src/progress { Progress, Step }
import ./wording

// A pass with no more days than this left gets a warning.
const days_of_warning = 30

// `to_do` is drawn in the tile of each assessment that's left.
pub view Track(steps: [Step], to_do: view(Step)) {
  <ol class="track">
    for step in steps {
      <Tile step={step}>
        if step.standing is not :passed(_, _) { to_do(step) }
      </Tile>
    }
  </ol>
}

view Tile(step: Step, children: view()) {
  <li class="tile {tone(step.standing)}">
    match step.standing {
      :passed(_, _) => <Icon name={icons.circle_check}/>
      :failed(_) => <Icon name={icons.circle_x}/>
      :out_of_date(_) => <Icon name={icons.hourglass}/>
      :untaken => <Icon name={icons.circle_dashed}/>
    }
    <div>
      <strong>{step.name}</strong>
      <small>{caption(step.standing)}</small>
      if step.standing is :passed(_, days_left) and days_left <= days_of_warning {
        <em class="lapsing">
          if days_left == 0 {
            "Counts until tonight"
          } else {
            "Counts {days_left.with_noun("more day", "more days")}"
          }
        </em>
      }
      children()
    </div>
  </li>
}

table tone(standing: Standing) -> Literal {
  :passed(_, _)   => "passed"
  :failed(_)      => "failed"
  :out_of_date(_) => "out-of-date"
  :untaken        => "untaken"
}

fn caption(standing: Standing) -> Text {
  match standing {
    :passed(day, _) => "Passed {locale.date(day)}"
    :failed(day) => "Failed {locale.date(day)}"
    :out_of_date(day) => "Too old: {locale.date(day)}"
    :untaken => "Not taken"
  }
}

pub view Distance(progress: Progress) {
  live skipped = progress.steps.size - progress.left

  <div class="distance">
    <strong>{wording.left(progress.left)}</strong>
    <small>
      if @skipped == 0 {
        "Starts from the beginning"
      } else {
        "Skips {@skipped} of {progress.steps.size}, saving {wording.length(progress.minutes_saved)}"
      }
    </small>
  </div>
}
