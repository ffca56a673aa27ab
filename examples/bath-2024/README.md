# The Bath Run 2024

Join us in Bath on 14 April 2024 for 21.1 km of closed roads.

Entry fee: £32
Director: Ann Lee
Website: https://runs.example/bath/2024

The series was first run in 2024, in Bath.
