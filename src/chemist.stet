// The chemist's rulings on steps that may have happened.
import ./recipe { Minutes, SampleId }

// A sample's step of this action, which a breakdown has interrupted.
pub data Doubt { sample: SampleId, action: Text }

pub type Decision = happened | redo | discard

// `after` counts from the breakdown.
pub data Ruling { doubt: Doubt, decision: Decision, after: Minutes }
