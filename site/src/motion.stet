// Whether the player has asked their device for less motion.
import browser

pub var is_reduced = false

task follow_preference {
  preference = window.match_media("(prefers-reduced-motion: reduce)")
  @is_reduced = preference.matches
  preference.on_change(_ => @is_reduced = preference.matches)
}
