// Consistent snapshots of processes that talk over ordered channels, by Chandy and Lamport's
// markers.

pub module
