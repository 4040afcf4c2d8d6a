# Detector Coincidence Builder

A TCP server that merges pulses from a detector's readout boards into events, rejects those near a
veto, and accounts for its live time. SPEC.md has the brief.
