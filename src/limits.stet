// The sizes and quotas that a client can run into. README.md lists them too.

pub const max_line_size = 64 << 10
pub const max_qubits_per_client = 1024
pub const max_group_size = 20  // qubits, whose table then takes 16 MiB
pub const max_amplitudes_per_reply = 256
pub const max_measurements_per_trial = 16     // A tally then has up to 65,536 outcomes.
pub const max_trials = 1_000_000_000_000_000  // Any JSON reader can hold this exactly.

pub const max_qubits_in_chances = 16
pub const max_qubits_in_expect = 64
pub const max_qubits_in_density = 4
pub const max_terms = 256
pub const max_weight = 1e9

// A client's backlog is full while its unfinished calls, apart from runs, take this many bytes.
pub const max_backlog = 16 << 20
pub const max_backlog_in_low_memory = 64 << 10

// A client's next run is refused while its unfinished ones take this many bytes. With memory to
// spare, that's enough for a sweep of 300 of the longest.
pub const max_run_bytes = 64 << 20
pub const max_run_bytes_in_low_memory = 64 << 10

// How long in all the server may stop reading from a client whose full backlog waits for runs.
pub const max_pause = 1s
