# The York Run 2026

Join us in York on 4 October 2026 for 10 km of closed roads.

Entry fee: £24
Director: Raj Patel
Website: https://runs.example/york/2026

The series was first run in 2024, in Bath.
