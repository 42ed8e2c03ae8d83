// A word or two for where an offer stands.
import ../../share/stage { Stage }

pub table stage_label(stage: Stage) -> Str {
  :submitted       => "Not checked yet"
  :checked(_)      => "Ranked"
  :countered(_, _) => "Countered"
  :accepted(_)     => "Accepted"
  :withdrawn       => "Withdrawn"
  :turned_down     => "Turned down"
  :canceled        => "Canceled"
}

pub view StageBadge(stage: Stage, ...span) {
  <span
    class="badge"
    class.primary={stage is :checked(_)}
    class.warning={stage is :countered(_, _)}
    class.success={stage is :accepted(_)}
    class.danger={stage is :turned_down | :canceled}
    ...
  >
    {stage_label(stage)}
  </span>
}
