// Each verdict has a picture as well as a color, so it can be told apart without the color.
import icons { Icon }
import ./rules/story { Verdict }

pub view VerdictMark(verdict: Verdict) {
  <Icon name={picture_of(verdict)} style.color={color_of(verdict)}/>
}

table picture_of(verdict: Verdict) -> icons.Drawing {
  :turned_over => icons.arrow_down_up
  :tried       => icons.trending_up
  :slept       => icons.moon
  :wandered    => icons.footprints
  :circled     => icons.orbit
  :stood       => icons.pause
  :toppled     => icons.x
}

// These are the chart's colors for the moods that the verdicts are named after.
pub table color_of(verdict: Verdict) -> Literal {
  :turned_over => "#a781f0"
  :tried       => "#e58fd0"
  :slept       => "#6f9be8"
  :wandered    => "#b5cf6b"
  :circled     => "#4fb8a8"
  :stood       => "#b3a898"
  :toppled     => "#f0764f"
}
