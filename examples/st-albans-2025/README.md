# The St Albans Run 2025

Join us in St Albans on 11 May 2025 for 42.2 km of closed roads.

Entry fee: £45
Director: Ann Lee
Website: https://runs.example/st-albans/2025

The series was first run in 2024, in Bath.
