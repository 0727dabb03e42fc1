// How big a job is, by its owner's word, in whatever unit suits its kind.

pub type JobSize = Int where 1 <= it <= 999_999_999_999
