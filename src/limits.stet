// The sizes and quotas that a client can run into. README.md lists them too.

pub const max_line_size = 64 << 10
pub const max_qubits_per_client = 1024
