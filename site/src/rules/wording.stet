// Phrases that more than one part of the page uses.

pub fn steps(count: Size) -> Text { count.with_noun("step", "steps") }

pub fn chimes_are_over(count: Size) -> Text { "The chimes are {steps(count)} over" }
