# Hold the Ridge

An HTTP service for a multi-day wildfire exercise. SPEC.md describes it.
