# Zone lag correlation service

Stores the humidity in each zone of a greenhouse, to find where the damp starts (SPEC.md).
