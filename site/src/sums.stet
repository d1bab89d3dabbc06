// What some plates come to under the student's settings, in practice and My plates alike.
import ./rules/doubt { stated_doubt }
import ./rules/estimate { estimate }
import ./rules/plate { Tally }
import ./settings

pub helper sums_of(plates: [Tally]) {
  pub live range = estimate(plates, settings.countable)
  pub live doubt = stated_doubt(plates, settings.countable)
  pub live is_firm = doubt.is_firm(plates, settings.countable, settings.target)
}
