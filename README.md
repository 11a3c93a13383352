# Telemetry Replay Guard
Takes in telemetry over UDP. SPEC.md says what it's for.
