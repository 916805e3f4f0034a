// The design that's being worked on, and its review.
import ../rules/examples
import ../rules/study { Study }

pub var design = examples.starting_design()

pub live review = study.review(@design)
pub live built: Study? = if @review is :built(found) { found } else { none }
