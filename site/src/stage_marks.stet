// The two ways of showing how far a shortlist has come.
import icons { Icon }
import ../../src/board { Stage }

pub table label(stage: Stage) -> Str {
  :scoring    => "Scoring"
  :weighting  => "Weighting"
  :comparing  => "Comparing"
  :decided    => "Decided"
  :called_off => "Called off"
}

pub view StageBadge(stage: Stage) {
  <span
    class="badge"
    class.primary={stage is :weighting | :comparing}
    class.success={stage is :decided}
  >
    {label(stage)}
  </span>
}

const steps: List<Stage> = [:scoring, :weighting, :comparing, :decided]

pub view Stepper(stage: Stage) {
  current = steps.find(stage) else return

  <ol class="stepper" aria-label="Stages">
    for at, step in steps key at {
      is_done = at < current or stage is :decided
      <li class.done={is_done} aria-current={if at == current { "step" }}>
        <span aria-hidden="true">
          if is_done { <Icon name={icons.check}/> } else { "{at + 1}" }
        </span>
        <b>{label(step)}</b>
      </li>
    }
  </ol>
}
