# Developer Tool Seat Review

An HTTP service on Postgres that compares paid developer tool seats with the features that people use, and reports what each contract would save at its renewal.
