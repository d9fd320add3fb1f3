// The ages that the claims promise, in steps of the curve. None of this is compiled.
//
// They're written out, and not worked out from the code's `steps` and `spike_steps`, so that a slip
// in one of those breaks a proof instead of changing the promise with it.

// The decay time. A page that's this old is at the end of the curve.
pub spec fn whole_curve() -> Int { 200 }

// A tenth of the decay time, which is how long a page may wait for the rest of its spike.
pub spec fn tenth() -> Int { 20 }

// The decay time and a tenth. A page that's this old stays only while pages are overdue.
pub spec fn too_late() -> Int { 220 }
