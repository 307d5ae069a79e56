# smith

A Smith predictor: a controller for a process whose response arrives late.
