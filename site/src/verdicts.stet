// The icon that stands for each verdict, on a card's tab, in an open card and in the findings.
import icons
import ./rules/worth { Verdict }

pub table icon_for(verdict: Verdict) -> icons.Drawing {
  :out_of_reach => icons.lock
  :pays         => icons.check
  :pays_early   => icons.alarm_clock
  :needed       => icons.key_round
  :never_worth  => icons.thumbs_down
}
