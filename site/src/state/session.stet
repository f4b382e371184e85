// The desk that's being worked on.
import ../rules/desk { Desk }
import ../rules/sample

pub var desk = sample.sample_desk()

pub fn change<E>(make_change: fn(edit Desk) fails E) fails E { make_change(edit @desk) }
