// How a computer ferret plays.

pub type Kind = sly | gentle
