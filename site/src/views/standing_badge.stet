// Whether a plate is used, as both tables show it.
import ../rules/countable { Standing }

table tone(standing: Standing) -> Literal {
  :usable     => "badge success"
  :borderline => "badge warning"
  else        => "badge"
}

pub view StandingBadge(standing: Standing) {
  <span class={tone(standing)}>{standing.label}</span>
}
