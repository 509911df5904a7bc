// The times when a chemist wants nothing new begun on a sample.
import ./recipe { Minute }

// No step may start from `from` up to but not including `until`. One that's running goes on.
pub data Hold { from: Minute, until: Minute } where from < until
