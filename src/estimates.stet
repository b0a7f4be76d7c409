// The figures behind the estimates of what a call takes, in memory and in work.
// README.md gives those that a run counts as.

// Bytes

pub const call_bytes = 512         // a call's rows in the lab, and its reply
pub const named_qubit_bytes = 512  // its place in the line of one qubit that it names
pub const step_bytes = 128         // a gate's matrix and its qubits
pub const handle_bytes = 16
pub const page_row_bytes = 24  // an amplitude and its index
pub const product_bytes = 48  // three complex numbers: a product, a group's factor and the forecast

// Work, counted in amplitudes that are visited

// How much of a run or a prediction one job does, which takes about a tenth of a second.
pub const job_budget = 1 << 25

// What a step costs, apart from its amplitudes.
pub const step_overhead = 64
