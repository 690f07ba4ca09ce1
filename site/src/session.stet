// The page's state, which is one Plan.
import ./rules/examples
import ./rules/reworking

var current = reworking.start(examples.threshold_row)

pub live sheet = @current.sheet
